import ./days { march }

fn replay(events: [Event], start: History = History { kind: :work }) -> History? {
  var history = start
  for event in events { history = try history.after(event) }
  history
}

test "lost work is sent again, unless it's excused, found or returned" {
  lost = Event.lose(march(5))
  expect replay([lost])?.needs_resending() == true
  expect replay([lost, :excuse(march(6))])?.needs_resending() == false
  expect replay([lost, :mail(march(6))])?.state() == :open
  expect replay([lost, :ask_resubmission, :arrive(march(6))])?.needs_resending() == false
}

test "lost equipment is sent again only if a teacher asks" {
  kit = History { kind: :equipment, lost_on: march(5) }
  expect not kit.needs_resending()
  expect kit.after(:ask_resubmission)?.needs_resending() == true
}

test "undoing an arrival leaves an item as it was" {
  for before in [Event.mail(march(5)), :lose(march(5)), :excuse(march(5))] {
    expect replay([before, :arrive(march(9)), :undo_arrival]) == replay([before])
  }

  expect replay([:arrive(march(9)), :ask_resubmission, :undo_arrival]) is none
}

test "the last mailing is undone first, and then all that were made since the item was lost" {
  reports = [11, 12, 13, 13].map(day => Event.mail(march(day)))
  for start in [
    History { kind: :work },
    History { kind: :work, lost_on: march(9) },
    History { kind: :work, mailed_on: march(5), lost_on: march(9) },
  ] {
    once = replay(reports + [:undo_mail], start)
    expect once?.state() == :open and once?.mailed_on == march(12)
    expect replay(reports + [:undo_mail, :undo_mail], start) == start
  }
}

test "once an item has been replaced, it can only turn up" {
  replaced = History { kind: :work, lost_on: march(5), is_replaced: true }
  for event in [
    Event.mail(march(9)),
    :excuse(march(9)),
    :ask_resubmission,
    :withdraw_resubmission,
  ] {
    expect replaced.after(event) is none
  }

  expect replaced.after(:arrive(march(9)))?.state() == :returned
}

test "the tally counts each state apart" {
  states: List<State> = [:lost, :open, :excused, :lost, :returned, :excused, :lost]
  expect tally(states + [:returned, :returned, :returned])
    == Tally { sent: 10, open: 1, returned: 4, excused: 2, lost: 3 }
}
