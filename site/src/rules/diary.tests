test "a saved game comes back as it was, whenever its orders were given" (
  sea: SeaNumber,
  tries: List<Entry>,
) {
  var game = Game(sea), saved = Game(sea), diary = Diary { sea }
  for _ in 0..60 {
    for entry in tries {
      if game.give(entry.who, entry.order) {
        diary.entries.push(entry)
        saved = game
      }

      game.pass_tide()
    }
  }

  expect json.decode<Diary>(json.encode(diary)).replay() == saved
}

test "a save stops at the first order that breaks a rule" {
  entries: List<Entry> = [Entry { who: :pip, order: :molt }, Entry { who: :juno, order: :rest }]
  expect Diary { entries }.replay() == Game(1)
}
