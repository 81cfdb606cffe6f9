import server/scenarios { TestClient }
import ./days { march, off, weekends }
import ./school { Home, Scope, enter_break, add_home, break_json, office, delete_break }

with scenarios

fn study_days(home: Home, first: Int, last: Int) -> List<Int> {
  listed =
    home.tutor.get("/children/{home.child}/study-days?first={march(first)}&last={march(last)}")
  json.decode<StudyDays>(listed.body).days.map(day => time.days_between(march(0), day))
}

fn listed_by(person: TestClient) -> List<Int> {
  listed = person.get("/breaks")
  List.filled_by(listed.int_at("items.size"), at => listed.int_at("items.{at}.id"))
}

// Returns the ids of the school's, the family's and the child's.
fn add_three_breaks(home: Home) -> List<Int> {
  [
    enter_break(office(), :school, weekends()),
    enter_break(office(), :family(home.family), off(4, 6)),
    enter_break(home.teacher, :child(home.child), off(5, 8)),
  ]
}

test "a child studies on the days that no break of the school's, the family's or their own covers" {
  school.with_distinct_ids(() => {
    home = add_home("Kelly")
    added = add_three_breaks(home)
    expect study_days(home, 3, 9) == [3, 9]

    // These two join later.
    sibling = Home { ..home, child: school.enrol("Sibling", home.family, home.teacher_id) }
    expect study_days(sibling, 3, 9) == [3, 8, 9]
    expect study_days(add_home("Tran"), 3, 9) == [3, 4, 5, 8, 9]

    delete_break(office(), added[1])
    expect study_days(home, 3, 9) == [3, 4, 9]
    expect office().delete("/breaks/{added[1]}").status() == 404
  })
}

test "people list the school's breaks, and those of the families and children that they reach" {
  school.with_distinct_ids(() => {
    (home, other) = (add_home("Kelly"), add_home("Tran"))
    added = add_three_breaks(home)
    for person in [office(), home.teacher, home.tutor] { expect listed_by(person) == added }
    for person in [other.teacher, other.tutor] {
      expect listed_by(person) == added[..1]
      path = "/children/{home.child}/study-days?first=2027-03-03&last=2027-03-09"
      expect person.get(path).status() == 404
    }

    _ = school.enrol("Sibling", home.family, other.teacher_id)
    expect listed_by(other.teacher) == added[..2]

    next = home.tutor.get("/breaks?limit=2").text_at("next")
    expect home.tutor.get("/breaks?after={next}").json_at("items")
      == `[{"id":7003,"first":"2027-03-05","last":"2027-03-08","reason":"Muster","child_id":3001}]`
  })
}

test "the office changes any break, a teacher only a pupil's own, and a tutor none" {
  school.with_distinct_ids(() => {
    (home, other) = (add_home("Kelly"), add_home("Tran"))
    added = add_three_breaks(home)
    scopes: List<Scope> = [:school, :family(home.family), :child(home.child)]
    refusals: List<(TestClient, List<Int>)> = [
      (home.tutor, [403, 403, 403]),
      (home.teacher, [403, 403]),
      (other.teacher, [403, 404, 404]),
    ]

    for (person, statuses) in refusals {
      for at, status in statuses {
        expect person.post("/breaks", break_json(scopes[at], off(1, 2))).status() == status
        expect person.delete("/breaks/{added[at]}").status() == status
      }
    }

    expect listed_by(office()) == added
    delete_break(home.teacher, enter_break(office(), :child(home.child), off(1, 2)))
    for id in added { delete_break(office(), id) }
    expect listed_by(office()).is_empty()
  })
}

test "a break or a span of days that makes no sense is refused" {
  school.with_server(() => {
    home = add_home("Kelly")
    for body in [
      break_json(:school, off(5, 4)),
      break_json(:school, off(1, 733)),
      `{"first":"1999-12-31","last":"2000-01-01","reason":"Ill"}`,
      `{"first":"2199-12-31","last":"2200-01-01","reason":"Ill"}`,
      `{"first":"2027-03-04","last":"2027-03-05"}`,
      `{"first":"2027-03-04","last":"2027-03-05","reason":"Ill","weekdays":[]}`,
      `{"first":"2027-03-04","last":"2027-03-05","reason":"Ill","weekdays":["sunday"]}`,
      `{"first":"2027-03-04","last":"2027-03-05","reason":"Ill","family_id":1,"child_id":1}`,
    ] {
      expect office().post("/breaks", body).status() == 400
    }

    for scope in [Scope.family(9), Scope.child(9)] {
      expect office().post("/breaks", break_json(scope, off(4, 5))).status() == 404
    }

    for query in ["", "&last=soon", "&last={march(0)}", "&last={march(733)}"] {
      expect office().get("/children/{home.child}/study-days?first=2027-03-01{query}").status()
        == 400
    }

    expect study_days(home, 1, 732).size == 732
    longest = Break { ..off(1, 732), weekdays: [:sun, :mon, :sun] }
    expect office().post("/breaks", break_json(:school, longest)).body
      == `{"id":1,"first":"2027-03-01","last":"2029-03-01","reason":"Muster","weekdays":["sun","mon"]}`
    expect study_days(home, 0, 9) == [0, 2, 3, 4, 5, 6, 9]
  })
}

test "a refused span of study days names the field that's wrong" {
  school.with_server(() => {
    home = add_home("Kelly")
    for (query, field) in [
      ("last=2027-03-09", "first"),
      ("first=2027-03-01&last=2200-01-01", "last"),
    ] {
      refusal = home.tutor.get("/children/{home.child}/study-days?{query}")
      expect refusal.status() == 400 and refusal.text_at("field") == field
    }
  })
}
