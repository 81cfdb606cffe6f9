import ./days { march }

test "a snapshot is read and saved as earlier builds saved it" {
  saved =
    `[{"days_landing":7,"closed":[]},{"lands_on":"2027-03-04","days_landing":14,"closed":[[1,7]]}]`
  snapshot = Snapshot {
    first: 2,
    facts: [
      Facts { lands_on: none, days_landing: 7 },
      Facts { lands_on: march(4), days_landing: 14, closed: [ClosedWork { position: 1, days: 7 }] },
    ],
  }

  expect Snapshot.from_saved(json.decode<List<SavedFacts>>(saved), own_position: 3) == snapshot
  expect json.encode(snapshot.to_saved()) == saved
  expect Snapshot.from_saved([], own_position: 3) is none
}
