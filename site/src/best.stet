// Each sea's best score, which is kept in the browser. Those with the crab are kept apart.
import storage
import ./rules/game { Game }
import ./rules/scores { Scores }
import ./rules/years { total_young }

live scores = storage.slot("best", Scores {})
live crab_scores = storage.slot("best_with_crab", Scores {})

// The best score for a game like this one, or none if there's none yet.
pub fn score_for(game: Game) -> Int? {
  kept = if game.has_crab() { @crab_scores.value } else { @scores.value }
  kept.by_sea.get(game.sea.number)
}

pub fn record(game: Game) {
  (sea, young) = (game.sea.number, total_young(game.future()))
  if game.has_crab() {
    @crab_scores.change(it => it.record(sea, young))
  } else {
    @scores.change(it => it.record(sea, young))
  }
}
