test "a door that's exactly as wide as the shrimp is too narrow" {
  expect Door.buttonhole.width == Stage.youngster.width
  expect not fits(:youngster, :buttonhole)
  expect fits(:youngster, :keyhole)
}

test "each molt closes the two narrowest exits that are left" {
  expect exits_lost(:hatchling) == [:pinhole, :buttonhole]
  expect exits_lost(:youngster) == [:keyhole, :mousehole]
  expect exits_lost(:juvenile) == [:cat_flap, :porthole]
  expect exits_lost(:adolescent) == [:back_door, :front_door]
  expect exits_lost(:adult).is_empty()
}

expect Stage.all.map(stage => exits(stage).size) == [8, 6, 4, 2, 0]
