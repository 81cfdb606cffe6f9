// What people report about an item: that it's mailed, lost, excused, or to be done again.
import error
import json { Json }
import server/db { Tx }
import server/http
import server/verbs { Verbs }
import ./access { Teacher, User }
import ./dates
import ./fields { Day, Note }
import ./records

// Staff can report for a tutor, who may have rung or radioed.
pub fn add_routes(edit router: http.Router<Text>) {
  router.change("POST /mailings", report_mailed)
  router.change("DELETE /items/:id/mailing", undo_mailing)
  router.change("POST /items/:id/loss", report_lost)
  router.change("POST /items/:id/excusal", excuse)
  router.change("DELETE /items/:id/excusal", take_back_excusal)
  router.change("POST /items/:id/resubmission", ask_resubmission)
  router.change("DELETE /items/:id/resubmission", withdraw_resubmission)
}

type Labels = List<Int> where 1 <= it.size <= 200

// `mailed_on` is the day that the items went into the station's bag.
data Mailing is Json { items: Labels, mailed_on: Day? = none }

fn report_mailed(user: User, edit tx: Tx, mailing: Mailing) {
  day = dates.past_day(mailing.mailed_on)
  for id in mailing.items {
    item = records.find_item(user, edit tx, id)
    error.check(
      item.packed_on <= day,
      "item {id} hadn't been packed by then",
      code: "before_packing",
    )
    records.record(user, edit tx, item, :mail(day))
  }
}

fn undo_mailing(user: User, edit tx: Tx, id: Int) {
  records.record(user, edit tx, records.find_item(user, edit tx, id), :undo_mail)
}

fn report_lost(user: User, edit tx: Tx, id: Int) {
  records.record(user, edit tx, records.find_item(user, edit tx, id), :lose(dates.today()))
}

data Excuse is Json { reason: Note }

fn excuse(teacher: Teacher, edit tx: Tx, id: Int, given: Excuse) {
  item = records.find_item(teacher.user, edit tx, id)
  records.record(teacher.user, edit tx, item, :excuse(dates.today()))
  tx.must_change("""
    update {access.items(teacher.user)} set note = {given.reason}, note_before_excusal = note
    where id = {id}
    """)
}

fn take_back_excusal(teacher: Teacher, edit tx: Tx, id: Int) {
  item = records.find_item(teacher.user, edit tx, id)
  records.record(teacher.user, edit tx, item, :undo_excuse)
  tx.must_change("""
    update {access.items(teacher.user)} set note = note_before_excusal, note_before_excusal = null
    where id = {id}
    """)
}

data Resubmission is Json { note: Note }

// A new copy goes in the next pack with the note. This is also how to lend equipment again.
fn ask_resubmission(teacher: Teacher, edit tx: Tx, id: Int, asked: Resubmission) {
  item = records.find_item(teacher.user, edit tx, id)
  records.record(teacher.user, edit tx, item, :ask_resubmission)
  set_resubmission_note(teacher, edit tx, id, asked.note)
}

fn withdraw_resubmission(teacher: Teacher, edit tx: Tx, id: Int) {
  item = records.find_item(teacher.user, edit tx, id)
  records.record(teacher.user, edit tx, item, :withdraw_resubmission)
  set_resubmission_note(teacher, edit tx, id, none)
}

fn set_resubmission_note(teacher: Teacher, edit tx: Tx, id: Int, note: Str?) {
  tx.must_change(
    "update {access.items(teacher.user)} set resubmission_note = {note} where id = {id}"
  )
}
