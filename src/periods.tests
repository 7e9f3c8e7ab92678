fn period(first: Day, last: Day?) -> Period { Period { first, last } }

expect merge([]) == []

test "periods that share a day are joined, in whatever order they come" {
  expect merge([period(5, 9), period(1, 5)]) == [period(1, 9)]
  expect merge([period(1, 9), period(2, 3), period(4, 5)]) == [period(1, 9)]
  expect merge([period(1, 2), period(7, 8), period(2, 7)]) == [period(1, 8)]
}

test "a period that begins the day after another ends stays separate" {
  expect merge([period(3, 4), period(1, 2)]) == [period(1, 2), period(3, 4)]
}

test "a period that's still running takes in all later ones" {
  expect merge([period(8, 9), period(4, none), period(1, 2)]) == [period(1, 2), period(4, none)]
  expect merge([period(1, 4), period(4, none)]) == [period(1, none)]
}
