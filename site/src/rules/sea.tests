test "a sea's number decides it" {
  expect Sea(7) == Sea(7)
  expect Sea(7).weather != Sea(8).weather
}

test "every sea has the same current in all, and food to spare after both have grown up" (
  number: SeaNumber,
) {
  sea = Sea(number)
  expect Door.all.sum(door => sea.current(door)) == 18
  expect sea.food.sum(food => Int(food)) >= 2 * (3 + 5 + 8 + 12) + 60
}
