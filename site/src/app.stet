// A game about two shrimp who grow too big to leave their glass sponge.
import icons { Icon }
import widgets/toasts
import widgets/tooltips
import ./molt { MoltOffer }
import ./panel { Panel }
import ./chronicle { Caption, Chronicle }
import ./timeline { Timeline }
import ./new_game { NewGame }
import ./orders { Places }
import ./play
import ./scene { Scene }
import ./wording

view Page() {
  var is_choosing_sea = false

  <div class="game dark">
    <header>
      <h1>"Too Big for the Door"</h1>
      <Timeline/>
      <div class="tools">
        <Tool label="New game" on.click={@is_choosing_sea = true}>
          <Icon name={icons.rotate_ccw}/>
        </Tool>
      </div>
    </header>
    <main>
      <div class="stage"><Scene/><Prompt/></div>
      if play.game.is_over() {
        <Chronicle/>
      } else {
        <div class="overlay"><Places/></div>
        <Panel/>
      }
    </main>
    if play.molt_offer is some(who) { <MoltOffer who={who}/> }
    if @is_choosing_sea { <NewGame on.close={@is_choosing_sea = false}/> }
    <toasts.ToastList/>
    <tooltips.Tooltips/>
  </div>
}

view Tool(label: Str, children: view(), ...button) {
  <button class="ghost icon" aria-label={label} data-tip={label} ...>children()</button>
}

view Prompt() {
  <div class="prompt {play.chosen.name}" role="status">
    if play.game.is_over() {
      <Caption/>
    } else if play.game.needs_orders(play.chosen) {
      <h2>"What should " <em>{play.chosen.label}</em> " do?"</h2>
      if play.considered is some(order) { <p>{wording.explain(play.game, play.chosen, order)}</p> }
    }
  </div>
}
