// The question that comes before every molt.
import ./gauge { Gauge }
import ./play
import ./question { Question }
import ./rules/crab { year_of }
import ./rules/doors { Door, fits, next_stage }
import ./rules/game { Game, Who }

pub view MoltOffer(who: Who) {
  live stage = play.game.shrimp(who).stage
  live grown = next_stage(@stage)

  losses = exits_to_list(play.game, who)
  title = if @grown == :adult { "{who.label}'s last molt" } else { "Let {who.label} molt?" }

  <Question title={title} class={who.name} on.close={play.decline_molt()}>
    <p>
      "{who.label} will grow from {@stage.width} mm to {@grown.width} mm, and "
      if @grown == :adult {
        "never leave the sponge again."
      } else {
        "carry {@grown.load} instead of {@stage.load}."
      }
    </p>
    <Gauge stage={@stage} exits={play.game.exits(who)} is_molting={true}/>
    <p>
      "{if losses.size == 1 { "This exit" } else { "These exits" }} will close to {who.label} for good:"
    </p>
    <ul class="losses">
      for door in losses { <Loss door={door} partner={who.partner()}/> }
    </ul>
    <small>
      if @grown == :adult {
        "This molt waits until {who.label} is home, so it can follow one last errand. "
        "Once both are shut in, the years run."
      } else {
        "The shell comes off at {who.label}'s next stop: at the far end of a trip, or after a job at home."
      }
    </small>
    <footer>
      <button type="button" autofocus on.click={play.decline_molt()}>"Not yet"</button>
      <YesButton who={who}>"Eat {@stage.molt_cost} food and molt"</YesButton>
    </footer>
  </Question>
}

// This and YesButton stand alone so that the claims in app.stet can name them.
fn exits_to_list(game: Game, who: Who) -> List<Door> {
  spec stage = game.shrimp(who).stage
  claim every door: Door {
    result.has(door)
      == (stage.width < door.width <= next_stage(stage).width and game.visit_to(door) != :plugged)
  }

  game.exits_lost(who)
}

view YesButton(who: Who, children: view()) {
  <button type="button" class="primary" on.click={play.accept_molt(who)}>children()</button>
}

// Tab stops at each exit, so that in a short window it can't jump past them to the yes.
view Loss(door: Door, partner: Who) {
  live other = play.game.shrimp(partner)
  live visit = play.game.visit_to(door)

  <li tabindex="0">
    <b>"{door.label}, {door.width} mm"</b>
    match @visit {
      :coming => <small class="crab">"The crab takes it in year {year_of(door)}."</small>
      :sitting => <small class="crab">"The crab is in it."</small>
      :being_shooed => <small class="crab">"The crab is in it until the shoo ends."</small>
      else => {}
    }
    if play.game.home.cleared.has(door) {
      <small>
        if @visit is :spared | :shooed {
          "Cleared, so its current will keep flowing."
        } else {
          "Cleared, but no current flows while the crab is there."
        }
      </small>
    } else if fits(@other.coming_stage(), door) {
      <small>
        if @visit is :spared | :shooed {
          "Still silted, but {partner.label} can clear it."
        } else {
          "Still silted, and can't be cleared while the crab is there."
        }
      </small>
    } else {
      <small class="last-chance">
        "Still silted. After this molt, its {play.game.sea.current(door)} current is out of reach."
      </small>
    }
  </li>
}
