// Their ids are their positions.
fn occupants(roles_and_silences: [(Role, Duration)]) -> List<Occupant> {
  now = Clock.monotonic()
  List.filled_by(roles_and_silences.size, id => {
    (role, silence) = roles_and_silences[id]
    Occupant { id, role, last_heard: now - silence }
  })
}

test "the largest crowd loses its longest silent client, however quiet the others are" {
  crowd = each<Role>(:stranger, :performer(1))
  everyone = occupants([
    (:engineer, 4m),
    (:performer(0), 3m),
    (:performer(0), 3m),
    (crowd, 1s),
    (crowd, 9s),
    (crowd, 0s),
  ])
  expect displaced(everyone) == 4
}

test "a tie goes against the earlier connection" {
  expect displaced(occupants([(:stranger, 0s), (:stranger, 0s)])) == 0
}
