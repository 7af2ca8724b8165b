// The sponge's openings, the sizes that a shrimp grows through, and which of them fits which.
// Widths are in millimeters.
import ./point { Point, point }

// The narrow doors are near the seafloor, so a shrimp's way to its food gets longer as it grows.
pub table Door | label: Str   | width: Int | at: Point {
  pinhole      | "Pinhole"    | 5          | point(438.0, 566.0)
  buttonhole   | "Buttonhole" | 6          | point(570.0, 540.0)
  keyhole      | "Keyhole"    | 7          | point(416.0, 462.0)
  mousehole    | "Mousehole"  | 8          | point(590.0, 434.0)
  cat_flap     | "Cat Flap"   | 9          | point(400.0, 344.0)
  porthole     | "Porthole"   | 10         | point(602.0, 316.0)
  back_door    | "Back Door"  | 11         | point(398.0, 220.0)
  front_door   | "Front Door" | 12         | point(600.0, 194.0)
}

// `load` is how much a shrimp can carry, and `molt_cost` is the food that its next molt takes.
pub table Stage | width: Int | load: Int | molt_cost: Int {
  hatchling     | 4          | 3         | 3
  youngster     | 6          | 6         | 5
  juvenile      | 8          | 10        | 8
  adolescent    | 10         | 16        | 12
  adult         | 12         | 24        | 0
}

pub table next_stage(stage: Stage) -> Stage {
  :hatchling            => :youngster
  :youngster            => :juvenile
  :juvenile             => :adolescent
  :adolescent or :adult => :adult
}

pub fn fits(stage: Stage, door: Door) -> Bool { door.width > stage.width }

// This and the next go by width alone. A shrimp's exits, in game.stet, leave out the plugged doors.
pub fn doors_that_fit(stage: Stage) -> List<Door> {
  claim every door: Door { result.has(door) == (door.width > stage.width) }

  Door.all.filter(door => fits(stage, door))
}

// The doors that a shrimp of this size will outgrow by its next molt.
pub fn doors_outgrown_next(stage: Stage) -> List<Door> {
  claim every door: Door {
    result.has(door) == (stage.width < door.width <= next_stage(stage).width)
  }

  Door.all.filter(door => fits(stage, door) and not fits(next_stage(stage), door))
}

// Each molt makes a shrimp wider, lets it carry more, and closes an exit.
claim every stage: Stage {
  if stage != :adult {
    next_stage(stage).width > stage.width
      and next_stage(stage).load > stage.load
      and any door: Door { fits(stage, door) and not fits(next_stage(stage), door) }
  }
}

// An adult, and only an adult, is too big for every door.
claim every stage: Stage {
  (stage == :adult) == every door: Door { not fits(stage, door) }
}

// The food that all of its remaining molts will take.
pub table food_to_grow_up(stage: Stage) -> Int {
  :hatchling  => 28
  :youngster  => 25
  :juvenile   => 20
  :adolescent => 12
  :adult      => 0
}

claim every stage: Stage {
  food_to_grow_up(stage) == stage.molt_cost + food_to_grow_up(next_stage(stage))
}
