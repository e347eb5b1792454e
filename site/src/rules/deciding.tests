import ./helpers { after, at_flowering }

test "a choice comes up when a stem flowers" {
  garden = at_flowering()
  expect garden.stem(0).age(garden.week) == 32
  expect candidates(garden, 0) == [1, 2, 3]
  expect new_choices(garden) == [0] and new_choices(after([:wait])).is_empty()
}
