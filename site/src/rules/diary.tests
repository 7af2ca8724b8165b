test "a saved game comes back as it was, whenever its orders were given" (
  sea: SeaNumber,
  tries: List<Entry>,
) {
  var game = Game(sea), saved = Game(sea), diary = Diary { sea }
  for _ in 0..60 {
    for entry in tries {
      if game.give(entry.who, entry.order) {
        diary.entries.push(entry)
        saved = game
      }

      game.pass_tide()
    }
  }

  expect json.decode<Diary>(json.encode(diary)).replay() == saved
}

test "an order that breaks a rule is skipped, and those after it are kept" {
  entries: List<Entry> = [Entry { who: :pip, order: :molt }, Entry { who: :juno, order: :rest }]
  var expected = Game(1)
  expect expected.give(:juno, :rest)
  expect Diary { entries }.replay() == expected
}
