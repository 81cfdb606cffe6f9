// Helpers for the tests that start on a database that an older build wrote.
import sql
import server/db { Schema }
import ./database
import ./school { Home }

// Each build is known by a column that it didn't have yet.
pub table Build           | lacks: Str {
  before_undoing_excusals | "note_before_excusal"
  before_breaks           | "weekdays"
  before_taking_back      | "taken_back_on"
}

// How many migrations it had, which is all of those before the one that adds that column.
fn Build.migrations(self) -> Size {
  database.Migrations.steps.find_where(
    step => step.statement().with_placeholders().contains(@lacks)
  ) else panic("a migration adds that column")
}

const one_child: Sql = """
  insert into account (name, role) values ('Ms Reid', 'teacher');
  insert into family (name, station) values ('Kelly', 'Mulga Downs');
  insert into child (family_id, teacher_id, name, is_enrolled) values (1, 2, 'Mia', true)
  """

// The build has saved one teacher, family 1 and child 1, and then `rows`. The teacher stands in for
// the tutor.
pub fn with_rows_from(build: Build, rows: [Sql], scene: fn(Home)) {
  school.with_old_rows(build.migrations(), [one_child] + rows, () => {
    teacher = school.sign_in("Ms Reid", 2)
    scene(Home { family: 1, child: 1, teacher_id: 2, teacher, tutor: teacher })
  })
}

// Thirteen planes, a week apart.
pub fn weekly_planes(first: Str) -> Sql {
  """
    insert into mail_run
    select 1, day - 2, day, day + 4
    from (select {first}::date + 7 * n as day from generate_series(0, 12) n) landings
    """
}

// Unit N has only piece N, which is a week's work with the code UN.
pub fn week_long_units(count: Int) -> Sql {
  """
    with units as (insert into unit (title) select 'Unit' from generate_series(1, {count}))
    insert into piece (unit_id, code, title, kind, days)
    select n, 'U' || n, 'Sheet', 'work', 7 from generate_series(1, {count}) n
    """
}
