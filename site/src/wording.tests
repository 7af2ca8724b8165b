import test_tabs { css }
import ./helpers {
  open_game, open_save, order, play_through, tag_of, text_of, words_at_rest, words_for,
}
import ./rules/playing { all_sites }
import ./rules/scripts

with test_tabs

test "pointing at a place says what would happen there, or why it can't" {
  tab = open_game()
  expect tag_of(tab, "Snow drift") == "+3 food · 5 tides"
  tab.hover("Snow drift")
  expect text_of(tab, ".prompt p")
    == "Bring home 3 of the 9 food here. It takes 5 tides, by the Pinhole."
  tab.click("Pinhole")
  expect text_of(tab, ".prompt") == "What should Pip do? That takes 2 food, and the larder has 0."
  tab.tap("Anchor stone")
  expect text_of(tab, ".prompt p")
    == "The anchor stone holds firm in seaquakes, but it weighs 10, and Pip can carry 3."
}

test "each button's tag gives its price or its worth" {
  tab = open_game()
  expect text_of(tab, ".chores small") == "3 food | 4 food | free"
  order(tab, ["Snow drift", "Snow drift", "Molt", "Snow drift", "Keyhole", "Rest", "Tend", "Rest"])
  expect text_of(tab, ".chores small") == "5 food | 7 food | free"
  expect tab.texts(css(".doors small"))[..4]
    == ["5 mm · silted", "6 mm · silted", "7 mm · flowing", "8 mm · +2 current"]
  expect tab.texts(css(".patches small"))[..2] == ["picked clean", "+6 food · 5 tides"]
  expect text_of(tab, ".finds small")
    == "grows food | for silt storms | for lean years | too heavy | too heavy"
}

test "what's been done already says so" {
  tab = open_save("P Snow drift, J Snow drift, P Snow drift, J Keyhole, J Moss garden")
  expect text_of(tab, ".timeline small, .larder dd") == "tide 11 of 24 | 7 food"
  expect words_for(tab, "Snow drift") == "There's no food left there."
  expect tag_of(tab, "Moss garden") == "taken"
  expect words_for(tab, "Moss garden") == "The moss garden is theirs, and grows 15 food a year."
  expect words_for(tab, "Keyhole") == "The Keyhole has been seen to."

  play_through(tab, "P Molt")
  expect tag_of(tab, "Molt") == "due"
  expect words_for(tab, "Molt") == "Pip has eaten for a molt. Now pick the errand to molt on."
  expect words_for(tab, "Rest") == "Stay home for a tide, and molt."
}

test "once they have three finds, the others say that there's no room" {
  tab = open_save("{scripts.two_hauls}, P Molt, P Feather broom, J Moss garden, P Sea lantern")
  expect text_of(tab, ".timeline small, .prompt em") == "tide 13 of 24 | Juno"
  for find in ["Anchor stone", "Shell cradle"] { expect tag_of(tab, find) == "no room" }
  expect words_for(tab, "Anchor stone") == "The sponge has room for only 3 furnishings."
}

test "a last trip says that the molt waits, and afterward every site is out of reach" {
  tab = open_save("P Snow drift, J Rest, {"P Molt, P Whale bone, J Rest, ".repeat(3)}P Molt")
  expect words_for(tab, "Whale bone")
    == "Bring home 16 of the 46 food here. It takes 9 tides, and the last molt waits until home."

  play_through(tab, "P Whale bone, J Rest")
  expect text_of(tab, ".timeline p, .larder dd") == "Year 2 of 12 tide 15 of 24 | 23 food"
  expect words_at_rest(tab) == "Pip is shut in, but can still tend the sponge."
  for site in all_sites { expect tag_of(tab, site.label()) == "out of reach" }
  expect tag_of(tab, "Molt") == "done" and words_for(tab, "Molt") == "Pip is fully grown."
}
