test "a saved game comes back as it was, whenever its orders were given" (
  sea: SeaNumber,
  has_crab: Bool,
  tries: List<Entry>,
) {
  var game = Game(sea, has_crab), saved = Game(sea, has_crab), diary = Diary { sea, has_crab }
  for _ in 0..60 {
    for entry in tries {
      if game.give(entry.who, entry.order) {
        diary.entries.push(entry)
        saved = game
      }

      game.pass_tide()
    }
  }

  expect json.decode<Diary>(json.encode(diary)).replay() == saved
}

test "an order that breaks a rule is skipped, and those after it are kept" {
  entries: List<Entry> = [Entry { who: :pip, order: :molt }, Entry { who: :juno, order: :rest }]
  var expected = Game(1)
  expect expected.give(:juno, :rest)
  expect Diary { entries }.replay() == expected
}

// Two whole games, as a browser would have them. Between them they have every kind of order, door
// and furnishing. They stand for players' saves, so don't edit them to suit a change.
pub const old_save_in_sea_2: Str = embed "old_saves/sea_2.json"
pub const old_save_in_sea_9999: Str = embed "old_saves/sea_9999.json"

// The tide on which the pair settles, its leftovers and its broods.
fn ending(save: Str) -> (Int, Int, List<Int>) {
  var game = json.decode<Diary>(save).replay()
  while game.is_running() { game.pass_tide() }
  expect game.is_settled()
  (game.tide, game.larder, game.future().map(year => year.young))
}

test "an old save ends as it always did" {
  expect ending(old_save_in_sea_2) == (156, 16, [276, 256, 256, 131, 381])
  expect ending(old_save_in_sea_9999) == (118, 2, [154, 152, 152, 152, 152, 233, 152])
}

pub const record_in_sea_1: Str = embed "old_saves/sea_1_record.json"

test "the record that README.md gives for sea 1 can be reached" {
  diary = json.decode<Diary>(record_in_sea_1)
  (_, _, broods) = ending(record_in_sea_1)
  expect diary.sea == 1 and broods.sum() == 1809
}
