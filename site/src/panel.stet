// Beside the scene while they're young: the two shrimp, their chores and what they've arranged.
import ./gauge { Gauge }
import ./orders { OrderButton, TakeBackButton }
import ./play
import ./rules/game { Who, max_furnishings }
import ./rules/years { appetite, full_health, total_young }
import ./wording

pub view Panel() {
  <aside class.with-crab={play.game.has_crab()}>
    <div class="pair">
      for who in Who.all { <Card who={who}/> }
    </div>
    <div class="chores {play.chosen.name}">
      <OrderButton order={:molt}/>
      <OrderButton order={:tend}/>
      <OrderButton order={:rest}/>
      if play.game.has_crab() {
        <OrderButton order={:shoo}/>
      }
      <TakeBackButton/>
    </div>
    if wording.crab_notice(play.game) is some(notice) { <p class="crab-notice">{notice}</p> }
    <Stores/>
    <Forecast/>
  </aside>
}

view Card(who: Who) {
  live shrimp = play.game.shrimp(who)
  live exits = play.game.exits(who)
  live is_free = play.game.needs_orders(who)

  <button
    class="plain shrimp {who.name}"
    aria-pressed={@is_free and play.chosen == who}
    disabled={not @is_free}
    on.click={play.choose(who)}
  >
    <span><em>{who.label}</em>" {wording.doing(@shrimp)}"</span>
    <Gauge stage={@shrimp.stage} exits={@exits} is_molting={@shrimp.is_molt_due}/>
    <small>
      "{@shrimp.stage.width} mm · carries {@shrimp.stage.load} · "
      {@exits.size.with_noun("exit", "exits")}
      if @shrimp.is_postponing() { " · molt put off" } else if @shrimp.is_molt_due { " · molt due" }
    </small>
  </button>
}

view Stores() {
  live home = play.game.working_home()

  <dl class="stores">
    <div class="larder"><dt>"Larder"</dt><dd>"{play.game.larder} food"</dd></div>
    <div><dt>"Current"</dt><dd>"{@home.flow(play.game.sea)}"</dd></div>
    <div><dt>"Sponge health"</dt><dd>"{@home.health} of {full_health}"</dd></div>
    <div><dt>"Furnishings"</dt><dd>"{@home.furnishings.size} of {max_furnishings}"</dd></div>
  </dl>
}

view Forecast() {
  live future = play.game.future()
  live shortfall = play.game.shortfall()
  live harvest = play.game.working_home().flow(play.game.sea) * play.game.home.health

  <div class="forecast">
    <p>
      "If both were shut in this year: "
      <strong>"{total_young(@future).with_commas()} young"</strong>
      " over {@future.size.with_noun("year", "years")}"
    </p>
    if @shortfall > 0 {
      <small class="shortfall">"They need {@shortfall} more food to finish growing."</small>
    }
    <small>
      "Current × health brings {@harvest} food a year. They eat {appetite}, and the rest becomes young."
    </small>
  </div>
}
