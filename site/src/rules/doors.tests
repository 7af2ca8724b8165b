test "a door that's exactly as wide as the shrimp is too narrow" {
  expect Door.buttonhole.width == Stage.youngster.width
  expect not fits(:youngster, :buttonhole)
  expect fits(:youngster, :keyhole)
}

test "each molt closes the two narrowest exits that are left" {
  expect doors_outgrown_next(:hatchling) == [:pinhole, :buttonhole]
  expect doors_outgrown_next(:youngster) == [:keyhole, :mousehole]
  expect doors_outgrown_next(:juvenile) == [:cat_flap, :porthole]
  expect doors_outgrown_next(:adolescent) == [:back_door, :front_door]
  expect doors_outgrown_next(:adult).is_empty()
}

expect Stage.all.map(stage => doors_that_fit(stage).size) == [8, 6, 4, 2, 0]
