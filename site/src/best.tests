import json
import test_tabs { wait }
import ./helpers { open_finished, open_game, raise_both, text_of }
import ./rules/old_saves { old_save_in_sea_2, old_save_in_sea_9999 }

with test_tabs

test "a worse game doesn't replace a sea's best, and a better one does" {
  set_time_limit(3m)
  (earlier, kept) = each((500, 500), (50, 106))
  tab = open_game()
  tab.store(:local, "best", json.fill(`{"by_sea":[[1,?],[2,900]]}`, earlier))
  raise_both(tab)
  tab.double_click("Skip to the end")
  expect text_of(tab, ".forecast strong") == "106"
  expect tab.is_visible("Your best in sea 1 is {kept}.")
  expect tab.stored(:local, "best") == json.fill(`{"by_sea":[[1,?],[2,900]]}`, kept)

  // Every order of the game was saved, so it ends the same way again.
  tab.reload()
  wait(1s)
  tab.click("Skip to the end")
  expect text_of(tab, ".forecast strong") == "106"

  tab.click("On to sea 2")
  expect text_of(tab, ".shrimp.juno small") == "4 mm · carries 3 · 8 exits"
  expect tab.stored(:local, "diary") == `{"sea":2,"has_crab":false,"entries":[]}`
}

// The rules' own tests run as native code, and this deals the seas in the page's JavaScript.
test "an old save ends on the page with the young and the best score that it always had" {
  (save, sea, young) = each((old_save_in_sea_2, 2, "1,300"), (old_save_in_sea_9999, 9999, "1,147"))
  tab = open_finished(save)
  tab.click("Skip to the end")
  expect text_of(tab, ".forecast strong") == young
  expect tab.is_visible("Your best in sea {sea} is {young}.")
}
