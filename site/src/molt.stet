// The question that comes before every molt.
import widgets/dialog
import ./gauge { Gauge }
import ./play
import ./rules/doors { Door, exits_lost, fits, next_stage }
import ./rules/game { Game, Who }

pub view MoltOffer(who: Who) {
  live stage = play.game.shrimp(who).stage
  live grown = next_stage(@stage)

  losses = exits_to_list(play.game, who)

  <dialog.Dialog class={who.name} aria-labelledby="molt-title" on.close={play.decline_molt()}>
    <h2 id="molt-title">
      if @grown == :adult { "{who.label}'s last molt" } else { "Let {who.label} molt?" }
    </h2>
    <p>
      "{who.label} will grow from {@stage.width} mm to {@grown.width} mm, and "
      if @grown == :adult {
        "never leave the sponge again."
      } else {
        "carry {@grown.load} instead of {@stage.load}."
      }
    </p>
    <Gauge stage={@stage} is_molting={true}/>
    <p>"These exits will close to {who.label} for good:"</p>
    <ul class="losses">
      for door in losses { <Loss door={door} partner={who.partner()}/> }
    </ul>
    <small>
      if @grown == :adult {
        "This molt waits until {who.label} is home, so it can follow one last errand. "
        "Once both are shut in, the years run."
      } else {
        "The shell comes off at {who.label}'s next stop: at the far end of a trip, or after a job at home."
      }
    </small>
    <footer>
      <button type="button" on.click={play.decline_molt()}>"Not yet"</button>
      <YesButton who={who}>"Eat {@stage.molt_cost} food and molt"</YesButton>
    </footer>
  </dialog.Dialog>
}

// This and YesButton stand alone so that the claims in app.stet can name them.
fn exits_to_list(game: Game, who: Who) -> List<Door> {
  spec stage = game.shrimp(who).stage
  claim every door: Door {
    result.has(door) == (stage.width < door.width <= next_stage(stage).width)
  }

  exits_lost(game.shrimp(who).stage)
}

view YesButton(who: Who, children: view()) {
  <button type="button" class="primary" on.click={play.accept_molt(who)}>children()</button>
}

view Loss(door: Door, partner: Who) {
  live other = play.game.shrimp(partner)

  <li>
    <b>"{door.label}, {door.width} mm"</b>
    if play.game.home.cleared.has(door) {
      <small>"Cleared, so its current will keep flowing."</small>
    } else if fits(@other.coming_stage(), door) {
      <small>"Still silted, but {partner.label} can clear it."</small>
    } else {
      <small class="last-chance">
        "Still silted. After this molt, its {play.game.sea.current(door)} current is out of reach."
      </small>
    }
  </li>
}
