test "no two searches start with the same dice" {
  rolls = List.filled_by(1000, search => Opening.of(1, search).roll)
  expect Set.of(rolls).size == 1000 and not rolls.has(0)
}

test "half of the searches are loyal, and none of those has an unusual leaning" {
  loyal = List.filled_by(256, search => Opening.of(1, search)).filter(opening => opening.is_loyal)
  expect loyal.size == 128 and loyal.all(opening => opening.leaning == :minds_least)
}
