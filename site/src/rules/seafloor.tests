fn ways_to(site: Site) -> List<(Door, Int)> {
  Stage.all.filter_map(stage => best_door(stage, site).map(door => (door, swim_tides(door, site))))
}

test "the way to the nearest food gets longer as a shrimp grows" {
  // These ways are 256, 295, 477 and 707 units long, at 135 to a tide.
  expect ways_to(:patch(:snow_drift))
    == [(:pinhole, 2), (:keyhole, 2), (:cat_flap, 4), (:back_door, 5)]
}

test "a small shrimp takes a wide door when that's quicker" {
  expect swim_tides(:pinhole, :patch(:whale_bone)) == 4
  expect swim_tides(:buttonhole, :find(:lantern)) == 4
  expect best_door(:hatchling, :find(:lantern)) == :mousehole
}

test "a shrimp leaves on the side that its site is on" (stage: Stage, site: Site) {
  door = best_door(stage, site) else return
  expect (door.at.x < 500.0) == (site.at().x < 500.0)
}

// A save has no times in it. If a trip got longer, as it could by moving something in the scene,
// the later orders of an old save would find the wrong shrimp free.
test "every trip takes the door and the tides that it always did" {
  expect Patch.all.map(patch => ways_to(:patch(patch))) == [
    [(:pinhole, 2), (:keyhole, 2), (:cat_flap, 4), (:back_door, 5)],
    [(:buttonhole, 2), (:mousehole, 2), (:porthole, 4), (:front_door, 6)],
    [(:pinhole, 3), (:keyhole, 3), (:cat_flap, 4), (:back_door, 6)],
    [(:buttonhole, 3), (:mousehole, 3), (:porthole, 4), (:front_door, 5)],
    [(:keyhole, 3), (:keyhole, 3), (:cat_flap, 4), (:back_door, 4)],
  ]
  expect Furnishing.all.map(find => ways_to(:find(find))) == [
    [(:buttonhole, 3), (:mousehole, 3), (:porthole, 4), (:front_door, 6)],
    [(:pinhole, 3), (:keyhole, 3), (:cat_flap, 3), (:back_door, 5)],
    [(:mousehole, 3), (:mousehole, 3), (:porthole, 4), (:front_door, 4)],
    [(:buttonhole, 3), (:mousehole, 3), (:porthole, 5), (:front_door, 6)],
    [(:pinhole, 3), (:keyhole, 3), (:cat_flap, 4), (:back_door, 6)],
  ]
}
