// The question that comes before every molt.
import widgets/dialog
import ./gauge { Gauge }
import ./play
import ./rules/doors { Door, exits_lost, fits, next_stage }
import ./rules/game { Who }

pub view MoltOffer(who: Who) {
  live stage = play.game.shrimp(who).stage
  live grown = next_stage(@stage)

  <dialog.Dialog
    class={who.name}
    aria-labelledby="molt-title"
    on.close={play.answer_molt_offer(false)}
  >
    <h2 id="molt-title">
      if @grown == :adult { "{who.label}'s last molt" } else { "Let {who.label} molt?" }
    </h2>
    <p>
      "{who.label} will grow from {@stage.width} mm to {@grown.width} mm, and "
      if @grown == :adult {
        "never leave the sponge again."
      } else {
        "carry {@grown.load} instead of {@stage.load}."
      }
    </p>
    <Gauge stage={@stage} is_molting={true}/>
    <p>"These exits will close to {who.label} for good:"</p>
    <ul class="losses">
      for door in exits_lost(@stage) { <Loss door={door} partner={who.partner()}/> }
    </ul>
    <small>
      if @grown == :adult {
        "There's time for one last errand, since this molt waits until {who.label} is home. "
        "Once both are shut in, the years run."
      } else {
        "The shell comes off at {who.label}'s next stop: at the far end of a trip, or after a job at home."
      }
    </small>
    <footer>
      <button type="button" on.click={play.answer_molt_offer(false)}>"Not yet"</button>
      <button type="button" class="primary" on.click={play.answer_molt_offer(true)}>
        "Eat {@stage.molt_cost} food and molt"
      </button>
    </footer>
  </dialog.Dialog>
}

view Loss(door: Door, partner: Who) {
  live other = play.game.shrimp(partner)

  <li>
    <b>"{door.label}, {door.width} mm"</b>
    if play.game.home.cleared.has(door) {
      <small>"Cleared, so its current will keep flowing."</small>
    } else if fits(@other.coming_stage(), door) {
      <small>"Still silted, but {partner.label} can clear it."</small>
    } else {
      <small class="last-chance">
        "Still silted. After this molt, its {play.game.sea.current(door)} current is out of reach."
      </small>
    }
  </li>
}
