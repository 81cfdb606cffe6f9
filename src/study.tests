import ./days { march, off }

type Near = Int where 0 <= it <= 30

test "a calendar counts as a child does who looks at each day in turn" (
  drawn: List<(Near, Near, List<Weekday>?)>,
  start: Near,
  needed: Near,
) {
  breaks = drawn.map(((first, more, weekdays)) => Break { ..off(first, first + more), weekdays })
  calendar = Calendar(breaks[..breaks.size / 2]).adding(breaks[breaks.size / 2..])

  var studied = List<Int>()
  for day in start..100 {
    // March 1 is a Monday.
    name = ["sun", "mon", "tue", "wed", "thu", "fri", "sat"][day % 7]
    is_off = drawn.any(((first, more, weekdays)) => {
      first <= day <= first + more
        and (weekdays is not some(listed) or listed.any(weekday => weekday.name == name))
    })

    expect calendar.is_study_day(march(day)) != is_off
    expect calendar.days_between(march(start), march(day)) == studied.size
    expect calendar.days_between(march(day), march(start)) == -studied.size
    if not is_off { studied.push(day) }
  }

  expect calendar.study_day(march(start), needed) == march(studied[needed])
  expect calendar.finish(march(start), needed)
    == march(if needed == 0 { start } else { studied[needed - 1] + 1 })
}
