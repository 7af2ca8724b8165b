// A game about two shrimp who grow too big to leave their glass sponge.
import icons { Icon }
import widgets/shortcuts
import widgets/toasts
import widgets/tooltips
import ./chimes
import ./chronicle { Chronicle }
import ./help { Help }
import ./molt { MoltOffer }
import ./new_game { NewGame }
import ./orders { Places }
import ./panel { Panel }
import ./play
import ./press
import ./prompt { Prompt }
import ./rules/diary { Diary }
import ./rules/game { Game }
import ./scene { Scene }
import ./timeline { Timeline }
import ./topic
import ./wording

// A molt is ordered only from a view that has worked out which exits that same shrimp will lose.
claim before play.carry_out(who, order) {
  if order == :molt { molt.exits_to_list(_, who) returned _ }
}

// No handler goes round carry_out, and only the button that says yes can accept a molt. The other
// way to carry_out is play.give, which claims that it never orders one.
claim never uses Game.give except [play.carry_out, Diary.replay, Diary.latest_order]
claim never uses play.carry_out except [play.give, molt.YesButton]

view Page() {
  // A save's molts are played again without asking, but only as the page loads, as another tab
  // saves or as a later order is taken back.
  claim never uses Diary.replay except [play.game, play.take_up_save, play.take_back]
  claim never uses play.take_up_save except [play.saved_diary]

  var is_choosing_sea = false
  var shows_help = false
  var listener = shortcuts.Listener()

  fn handle_key(key: KeyEvent) {
    if key.key == "Tab" { topic.tab_pressed() }
    shortcut = @listener.press(key, help.commands(play.game.has_crab())) else return

    // A key that's held mustn't go on giving orders, or taking them back.
    if key.repeat { return }
    match shortcut {
      :give(order) => play.give(order)
      :take_back => play.take_back()
      :switch => play.choose(play.chosen.partner())
      :help => @shows_help = true
    }
  }

  <div class="game dark" on.keydown={handle_key(event)}>
    <header>
      <hgroup>
        <h1>"Too Big for the Door"</h1>
        <p>"Sea {play.game.sea.number}{wording.with_crab(play.game)}"</p>
      </hgroup>
      <Timeline/>
      <div class="tools">
        <Tool label="How to play" on.click={@shows_help = true}>
          <Icon name={icons.circle_question_mark}/>
        </Tool>
        <Tool label="Sound" aria-pressed={chimes.is_on} on.click={chimes.toggle()}>
          <Icon name={if chimes.is_on { icons.volume_2 } else { icons.volume_x }}/>
        </Tool>
        <Tool label="New game" on.click={@is_choosing_sea = true}>
          <Icon name={icons.rotate_ccw}/>
        </Tool>
      </div>
    </header>
    <main>
      <div class="stage">
        <Scene key={play.times_replaced} on.click={press.on_canvas(event)}/>
        <Prompt/>
      </div>
      if play.game.is_over() {
        <Chronicle/>
      } else {
        <div class="overlay"><Places/></div>
        <Panel/>
      }
    </main>
    if play.molt_offer is some(who) { <MoltOffer who={who}/> }
    if @is_choosing_sea { <NewGame on.close={@is_choosing_sea = false}/> }
    if @shows_help { <Help on.close={@shows_help = false}/> }
    <toasts.ToastList/>
    <tooltips.Tooltips/>
  </div>
}

view Tool(label: Str, children: view(), ...button) {
  <button class="ghost icon" aria-label={label} data-tip={label} ...>children()</button>
}
