import ./days { march }
import ./situation { new_child, next_for, pack_next }

test "a pack lasts until the next plane, with some to spare" {
  next = next_for(new_child([4, 11]))
  expect (next.packed_on, next.study_days, next.preview_day) == (march(1), 15, march(19))
  expect next_for(new_child([4, 60])).study_days == 63
  expect next_for(new_child([4])).study_days == 15
  expect next_for(new_child([2, 9, 16])).run.lands_on == march(9)
  expect propose(new_child([2])) is none
}

test "work in hand and resubmissions leave less room for new units" {
  var child = new_child([4, 11, 18])
  pack_next(edit child)
  expect next_for(child).units.is_empty()

  child.today = march(8)
  expect next_for(child).units.size == 2 and next_for(child).preview_day == march(25)
  child.resend_days = 3
  expect next_for(child).units.size == 1 and next_for(child).study_days == 6
}
