// The tables, and the rules that the database keeps whichever route writes.
import server/db
import server/idempotency_sql

pub type Migrations {}

// At startup the server runs any of these that it hasn't run before. To change a table, add a step
// at the end, and never edit one that has run.
pub Migrations is db.Schema {
  steps = [
    db.app_id("e6b5a3731951328e"),
    idempotency_sql.create_table,
    db.step(
      "create_account",
      """
        create table account (
          id bigserial primary key,
          name text not null,
          role text not null check (role in ('tutor', 'teacher', 'office')),
          token_hash bytea unique);
        insert into account (name, role) values ('admin', 'office')
        """,
    ),
    db.step(
      "create_family",
      """
        create table family (id bigserial primary key, name text not null, station text not null);
        alter table account
          add column family_id bigint references family,
          add constraint tutor_has_family check ((role = 'tutor') = (family_id is not null));
        create table child (
          id bigserial primary key,
          family_id bigint not null references family,
          teacher_id bigint not null references account,
          name text not null,
          is_enrolled boolean not null);
        create index child_by_family on child (family_id, id);
        create index child_by_teacher on child (teacher_id, id)
        """,
    ),
    db.step(
      "create_mail_run",
      """
        create table mail_run (
          family_id bigint not null references family,
          closes_on date not null,
          lands_on date not null,
          returns_on date not null,
          primary key (family_id, lands_on),
          check (closes_on <= lands_on and lands_on <= returns_on))
        """,
    ),
    // A unit can only need older ones, so prerequisites never form a circle.
    db.step(
      "create_unit",
      """
        create table unit (id bigserial primary key, title text not null);
        create table prerequisite (
          unit_id bigint not null references unit,
          needs_id bigint not null references unit,
          primary key (unit_id, needs_id),
          check (needs_id < unit_id));
        create index prerequisite_by_need on prerequisite (needs_id);
        create table piece (
          id bigserial primary key,
          unit_id bigint not null references unit,
          code text not null unique,
          title text not null,
          kind text not null check (kind in ('work', 'equipment')),
          days int not null check (days between 0 and 366),
          check ((kind = 'work') = (days > 0)));
        create index piece_by_unit on piece (unit_id, id)
        """,
    ),
    db.step(
      "create_plan",
      """
        create table plan (
          child_id bigint primary key references child,
          units bigint[] not null,
          spare_days int not null check (spare_days between 0 and 366));
        create table excusal (
          child_id bigint not null references child,
          unit_id bigint not null references unit,
          reason text not null,
          primary key (child_id, unit_id))
        """,
    ),
  ]
}
