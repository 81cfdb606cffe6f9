// The work that a child may still have in hand, which a new pack has to wait for.
import time { Date }
import ./deadlines { SavedPack }
import ./pack_facts { Facts }
import ./study { Calendar }

// What's left of one pack, which may take until it's due.
pub data Commitment { lands_on: Date, days: Size, due_on: Date }

// When a child who starts on `day` is through all of the work, which is in the order that it lands.
// Deadlines go by this, so it errs late, and takes none of the work to have been started. The size
// of a pack needs the opposite, which is `forecast.earliest_free_day`.
pub fn latest_free_day(in_hand: [Commitment], day: Date, calendar: Calendar) -> Date {
  var free = day
  for work in in_hand {
    free = max(free, min(calendar.finish(max(free, work.lands_on), work.days), work.due_on))
  }

  free
}

data Earlier { position: Size, left: Commitment }

// The packs that a child may still be working on.
pub type Backlog { packs: List<Earlier> }

pub fn Backlog.new() -> Backlog { Backlog { packs: [] } }

// Puts the pack, which is so far due on `due_on`, in its bag. Returns when the child can be through
// that bag so far, after the work from earlier planes that was left when the pack was made, or none
// if it has no plane. The packs come in order, so this forgets those that are over.
pub fn Backlog.add(
  edit self,
  position: Size,
  pack: SavedPack,
  due_on: Date,
  facts: Facts,
  calendar: Calendar,
) -> Date? {
  claim if facts.lands_on is some(lands_on) {
    result is some(day)
      and day >= lands_on
      and calendar.days_between(lands_on, day) >= facts.days_landing
  }

  for closed in facts.closed {
    edit earlier = @packs.first_where(earlier => earlier.position == closed.position) else continue
    earlier.left.days -= closed.days
  }

  lands_on = try facts.lands_on
  @packs.retain(earlier => earlier.left.days > 0 and earlier.left.due_on > pack.packed_on)
  in_hand = @packs.map(earlier => earlier.left).filter(left => left.lands_on < lands_on)
  starts_on = max(lands_on, latest_free_day(in_hand, pack.packed_on, calendar))
  all_done_on = calendar.finish(starts_on, facts.days_landing)

  @packs.push(Earlier { position, left: Commitment { lands_on, days: pack.study_days, due_on } })

  for edit earlier in @packs {
    if earlier.left.lands_on == lands_on {
      earlier.left.due_on = max(earlier.left.due_on, all_done_on)
    }
  }

  all_done_on
}
