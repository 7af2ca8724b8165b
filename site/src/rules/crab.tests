import ./sea { SeaNumber }

fn doors_in(number: SeaNumber) -> List<Door> {
  crab = Crab(Sea(number))
  List.filled_by(12, i => i + 1).filter_map(year => crab.door_in(year))
}

test "the crab takes the stronger door of each molt, or the narrower on a tie" {
  expect doors_in(1) == [:pinhole, :keyhole, :porthole, :front_door]
  expect doors_in(2) == [:pinhole, :mousehole, :porthole, :back_door]
  expect Sea(2).current(:back_door) == Sea(2).current(:front_door)
}

test "a door is shut from the first tide of its year" {
  crab = Crab(Sea(1))
  expect crab.shuts(:pinhole, 0, 1)
  expect not crab.shuts(:keyhole, 20, 4) and crab.shuts(:keyhole, 21, 4)
  expect crab.shuts(:keyhole, 200, 1) and not crab.shuts(:mousehole, 0, 264)
}
