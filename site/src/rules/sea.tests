import codec
import sha256

test "a sea's number decides it" {
  expect Sea(7) == Sea(7)
  expect Sea(7).weather != Sea(8).weather
}

test "every sea has the same current in all, and food to spare after both have grown up" (
  number: SeaNumber,
) {
  sea = Sea(number)
  expect Door.all.sum(door => sea.current(door)) == 18
  expect sea.food.sum(food => Int(food)) >= 2 * (3 + 5 + 8 + 12) + 60
}

// Saves and best scores name a sea only by its number. So if either of the next two tests fails,
// players' old games have changed. Mend the dealing, and not the test.
test "the first and the last sea are dealt as they always were" {
  expect Sea(1) == Sea {
    number: 1,
    currents: [4, 2, 3, 2, 1, 3, 1, 2],
    food: [9, 16, 35, 45, 78],
    weather: [
      :calm, :calm, :calm, :bloom, :storm, :calm, :calm, :lean, :bloom, :lean, :quake, :quake,
    ],
  }

  expect Sea(9999) == Sea {
    number: 9999,
    currents: [3, 2, 4, 2, 1, 3, 1, 2],
    food: [11, 14, 27, 34, 55],
    weather: [
      :calm, :calm, :calm, :lean, :calm, :storm, :storm, :quake, :calm, :calm, :bloom, :calm,
    ],
  }
}

test "all 9,999 seas are dealt as they always were" {
  var dealt = ""
  for number in 1..=9999 {
    sea = Sea(number)
    for door in Door.all { dealt.add("{door.name} {sea.current(door)} ") }
    for patch in Patch.all { dealt.add("{patch.name} {sea.food[Int(patch)]} ") }
    for weather in sea.weather { dealt.add("{weather.name} ") }
  }

  expect codec.hex(sha256.sha256(dealt))
    == "514c444411d4d74d3133add2efa2c9982ba6758a8aa861bb3814a61b23c2ce04"
}

expect (Sea(9998).next_number(), Sea(9999).next_number()) == (9999, 1)
