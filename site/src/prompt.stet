// The words over the picture: who's asked, and then the advice or what a button would do.
import ./advice { advice }
import ./chronicle { Caption }
import ./play
import ./topic
import ./wording

pub view Prompt() {
  live is_asking = play.game.needs_orders(play.chosen)

  <div class="prompt {play.chosen.name}" role="status">
    if play.game.is_over() {
      <Caption/>
    } else {
      if @is_asking {
        <h2>"What should " <em>{play.chosen.label}</em> " do?"</h2>
      } else {
        <p class="meanwhile" aria-hidden="true">"The tides pass…"</p>
      }

      // Only Take back works while the tides run.
      match topic.button {
        some(:take_back) => <p>{wording.explain_take_back(play.latest_order, play.barrier)}</p>
        _ if not @is_asking => {}
        some(:give(order)) => <p>{wording.explain(play.game, play.chosen, order)}</p>
        none => <p>{advice(play.game, play.chosen)}</p>
      }
    }
  </div>
}
