import ./rules/years { Home }

fn at(clock: F64) -> Passage {
  years = [100, 0, 30].map(young => Year {
    number: young,
    weather: :calm,
    is_sheltered: false,
    silted: none,
    home: Home {},
    young,
  })

  Passage { years, clock }
}

test "the count rises through each brood, and ends at the total" {
  expect [-0.5, 0.0, 0.351, 0.9, 1.5, 2.351, 3.0, 1e9].map(clock => at(clock).total_hatched())
    == [0, 0, 50, 100, 100, 115, 130, 130]
}

test "no year shows before the first begins, and the last stays on" {
  expect at(-0.1).latest() is none
  expect at(99.0).latest()?.young == 30
  expect not at(2.9).is_done() and at(3.0).is_done()
}
