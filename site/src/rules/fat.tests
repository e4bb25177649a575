test "a full bird leaves the rest of its meal" {
  var reserve = Reserve(230)
  reserve.eat(25)
  expect (reserve.fat, reserve.eaten) == (240, 10)
}

test "a cost is paid exactly, until there's nothing left to pay it with" {
  var reserve = Reserve(10)
  reserve.burn(3)
  expect (reserve.fat, reserve.burned) == (7, 3)
  reserve.burn(9)
  expect (reserve.fat, reserve.burned) == (0, 10)
}

test "a starved bird doesn't recover" {
  var reserve = Reserve(0)
  reserve.eat(30)
  expect reserve.fat == 0
}

expect [turn_cost(2, 79), turn_cost(2, 80), turn_cost(1, 240)] == [2, 3, 4]
