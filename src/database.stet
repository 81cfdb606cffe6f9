// The tables, and the rules that the database keeps whichever route writes.
import server/db
import server/db_rules
import server/idempotency_sql

pub type Migrations {}

// At startup the server runs any of these that it hasn't run before. To change a table, add a step
// at the end, and never edit one that has run.
pub Migrations is db.Schema {
  steps = [
    db.app_id("e6b5a3731951328e"),
    idempotency_sql.create_table,
    db.step(
      "create_account",
      """
        create table account (
          id bigserial primary key,
          name text not null,
          role text not null check (role in ('tutor', 'teacher', 'office')),
          token_hash bytea unique);
        insert into account (name, role) values ('admin', 'office')
        """,
    ),
    db.step(
      "create_family",
      """
        create table family (id bigserial primary key, name text not null, station text not null);
        alter table account
          add column family_id bigint references family,
          add constraint tutor_has_family check ((role = 'tutor') = (family_id is not null));
        create table child (
          id bigserial primary key,
          family_id bigint not null references family,
          teacher_id bigint not null references account,
          name text not null,
          is_enrolled boolean not null);
        create index child_by_family on child (family_id, id);
        create index child_by_teacher on child (teacher_id, id)
        """,
    ),
    db.step(
      "create_mail_run",
      """
        create table mail_run (
          family_id bigint not null references family,
          closes_on date not null,
          lands_on date not null,
          returns_on date not null,
          primary key (family_id, lands_on),
          check (closes_on <= lands_on and lands_on <= returns_on))
        """,
    ),
    // A unit can only need older ones, so prerequisites never form a circle.
    db.step(
      "create_unit",
      """
        create table unit (id bigserial primary key, title text not null);
        create table prerequisite (
          unit_id bigint not null references unit,
          needs_id bigint not null references unit,
          primary key (unit_id, needs_id),
          check (needs_id < unit_id));
        create index prerequisite_by_need on prerequisite (needs_id);
        create table piece (
          id bigserial primary key,
          unit_id bigint not null references unit,
          code text not null unique,
          title text not null,
          kind text not null check (kind in ('work', 'equipment')),
          days int not null check (days between 0 and 366),
          check ((kind = 'work') = (days > 0)));
        create index piece_by_unit on piece (unit_id, id)
        """,
    ),
    db.step(
      "create_plan",
      """
        create table plan (
          child_id bigint primary key references child,
          units bigint[] not null,
          spare_days int not null check (spare_days between 0 and 366));
        create table excusal (
          child_id bigint not null references child,
          unit_id bigint not null references unit,
          reason text not null,
          primary key (child_id, unit_id))
        """,
    ),
    db.step(
      "create_pack",
      """
        create table pack (
          id bigserial primary key,
          child_id bigint not null references child,
          packed_on date not null,
          study_days bigint not null check (study_days >= 0),
          finish_by date not null,
          unique (child_id, id));
        create table sent_unit (
          child_id bigint not null references child,
          unit_id bigint not null references unit,
          constraint unit_sent_once primary key (child_id, unit_id));
        create table item (
          id bigserial primary key,
          child_id bigint not null,
          pack_id bigint not null,
          piece_id bigint not null references piece,
          replaces_id bigint constraint resent_once unique,
          mailed_on date,
          returned_on date,
          excused_on date,
          lost_on date,
          is_resubmission_asked boolean not null default false,
          note text,
          unique (child_id, piece_id, id),
          foreign key (child_id, pack_id) references pack (child_id, id),
          foreign key (child_id, piece_id, replaces_id) references item (child_id, piece_id, id));
        create index item_by_pack on item (pack_id, id)
        """,
    ),
    db_rules.on_delete("items_stay_on_record", "item", "false"),
    db_rules.on_delete("sent_units_stay_on_record", "sent_unit", "false"),
    db_rules.on_insert(
      "prerequisites_go_first",
      "sent_unit",
      """
        not exists (
          select 1 from prerequisite need
          where need.unit_id = new.unit_id
            and not exists (
              select 1 from sent_unit sent
              where sent.child_id = new.child_id and sent.unit_id = need.needs_id)
            and not exists (
              select 1 from excusal
              where excusal.child_id = new.child_id and excusal.unit_id = need.needs_id))
        """,
    ),
    db_rules.on_delete(
      "needed_excusals_stay",
      "excusal",
      """
        exists (select 1 from excusal where child_id = old.child_id and unit_id = old.unit_id)
          or not exists (
            select 1 from prerequisite need join sent_unit sent on sent.unit_id = need.unit_id
            where need.needs_id = old.unit_id and sent.child_id = old.child_id)
        """,
      message: "a unit that needs this one has already been sent",
    ),
    db.step(
      "create_arrival",
      """
        create table arrival (
          id bigserial primary key,
          family_id bigint not null references family,
          arrived_on date not null,
          label bigint,
          code text,
          child_id bigint references child,
          note text,
          item_id bigint references item constraint credited_once unique,
          outcome text not null,
          check ((outcome = 'matched') = (item_id is not null)));
        create index unmatched_arrival on arrival (id) where item_id is null;
        create index unsettled_item on item (child_id, id)
          where returned_on is null or is_resubmission_asked
        """,
    ),
    db_rules.always(
      "returned_items_arrived",
      "item",
      "returned_on is not distinct from (select arrived_on from arrival where item_id = item.id)",
    ),
    db.step(
      "one_first_copy",
      "create unique index one_first_copy on item (child_id, piece_id) where replaces_id is null",
    ),
    db_rules.always(
      "arrivals_stay_in_their_family",
      "arrival",
      """
        not exists (
          select 1 from item join child on child.id = item.child_id
          where item.id = arrival.item_id and child.family_id <> arrival.family_id)
        """,
    ),
    // The rules about units read sent_unit, so these two tie that table to what's in the bag.
    db_rules.on_insert(
      "items_are_of_sent_units",
      "item",
      """
        exists (
          select 1 from piece join sent_unit sent on sent.unit_id = piece.unit_id
          where piece.id = new.piece_id and sent.child_id = new.child_id)
        """,
    ),
    db_rules.on_insert(
      "units_go_whole",
      "sent_unit",
      """
        not exists (
          select 1 from piece
          where piece.unit_id = new.unit_id
            and not exists (
              select 1 from item where item.child_id = new.child_id and item.piece_id = piece.id))
        """,
    ),
    db_rules.on_insert(
      "copies_are_lost_or_asked_for",
      "item",
      """
        new.replaces_id is null or exists (
          select 1 from item earlier
          where earlier.id = new.replaces_id
            and (earlier.is_resubmission_asked
              or (earlier.lost_on is not null and earlier.returned_on is null and earlier.excused_on is null)))
        """,
    ),

    // Nothing reads this column now.
    db.step("add_earlier_transit", "alter table pack add column earlier_transit bigint"),
    db.step(
      "keep_what_an_undoing_needs",
      """
        alter table item
          add column was_lost_on date,
          add column was_asked_for boolean not null default false,
          add column resubmission_note text
        """,
    ),
    db.step("add_note_before_excusal", "alter table item add column note_before_excusal text"),

    // Excusing a lost item used to leave this as it was, so it may tell of a request that had been
    // withdrawn. Taking the excusal back would then send a copy that nobody wants.
    db.step(
      "forget_requests_of_excused_items",
      """
        update item set was_asked_for = false
        where was_asked_for and excused_on is not null and lost_on is not null
        """,
    ),
    db.step(
      "create_study_break",
      """
        create table study_break (
          id bigserial primary key,
          first date not null,
          last date not null,
          reason text not null,
          weekdays text[] check (
            cardinality(weekdays) > 0
              and weekdays <@ array['mon', 'tue', 'wed', 'thu', 'fri', 'sat', 'sun']),
          family_id bigint references family,
          child_id bigint references child,
          check (first <= last),
          check (family_id is null or child_id is null));
        create index study_break_by_family on study_break (family_id, child_id);
        create index study_break_by_child on study_break (child_id)
        """,
    ),

    // The column has a pack's snapshot, which pack_facts.stet describes.
    db.step("add_pack_news", "alter table pack add column news text not null default '[]'"),

    // A pack that's taken back keeps its row, since later packs' snapshots build on its own. Its
    // items and its sent units are deleted, and no others can be.
    db.step("add_pack_taken_back_on", "alter table pack add column taken_back_on date"),
    db_rules.on_update(
      "packs_are_taken_back_whole",
      "pack",
      """
        old.taken_back_on is null
          and (new.taken_back_on is null or not exists (select 1 from item where pack_id = new.id))
        """,
    ),
    db_rules.on_update(
      "closed_bags_keep_their_packs",
      "pack",
      """
        not exists (
          select 1 from child join mail_run run on run.family_id = child.family_id
          where child.id = new.child_id
            and run.closes_on >= new.packed_on and run.closes_on < new.taken_back_on)
        """,
    ),
    db_rules.on_delete(
      "sent_items_stay_on_record",
      "item",
      "exists (select 1 from pack where id = old.pack_id and taken_back_on is not null)",
    ),
    db_rules.on_delete(
      "units_are_unsent_with_their_items",
      "item",
      """
        old.replaces_id is not null or not exists (
          select 1 from piece join sent_unit sent on sent.unit_id = piece.unit_id
          where piece.id = old.piece_id and sent.child_id = old.child_id)
        """,
    ),
    db_rules.on_delete(
      "sent_units_stay_on_record_with_items",
      "sent_unit",
      """
        not exists (
          select 1 from piece join item on item.piece_id = piece.id
          where piece.unit_id = old.unit_id and item.child_id = old.child_id)
        """,
    ),
    db_rules.on_delete(
      "needed_units_stay_sent",
      "sent_unit",
      """
        not exists (
          select 1 from prerequisite need join sent_unit sent on sent.unit_id = need.unit_id
          where need.needs_id = old.unit_id and sent.child_id = old.child_id)
        """,
    ),
    db_rules.drop("items_stay_on_record"),
    db_rules.drop("sent_units_stay_on_record"),
    db.step(
      "keep_replaced_mailings",
      "alter table item add column was_mailed_on date, add column earlier_mailed_on date",
    ),
  ]
}
