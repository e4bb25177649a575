expect [target(0), target(12), target(30)] == [89, 137, 209]

test "the odds of seeing dawn are those of the dice" {
  forecast = each(0, 12, 30)
  for reserves in 0..=fat.max_fat {
    var survived = 0
    for colder in 0..=4 {
      for milder in 0..=4 {
        if reserves > cost(actual_chill(forecast, colder, milder)) { survived += 1 }
      }
    }

    expect dawn_odds(reserves, forecast) * 25 == survived * certain
  }
}
