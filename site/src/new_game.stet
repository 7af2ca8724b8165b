import widgets/dialog
import ./play
import ./rules/sea { SeaNumber }

pub view NewGame(on.close) {
  var sea: SeaNumber? = play.game.sea.number

  fn start() {
    play.start(@sea else return)
    on.close()
  }

  <dialog.Dialog aria-labelledby="new-title" on.close={on.close()}>
    <h2 id="new-title">"Raise a new pair"</h2>
    <p>
      "Each sea has its own currents, food and weather, and is the same for everyone. "
      if not play.game.is_over() { "Starting one ends the game that you're in." }
    </p>
    <form on.submit={start()}>
      <label>"Sea number" <input inputmode="numeric" value={edit @sea}/></label>
      <footer>
        <button type="button" on.click={on.close()}>"Cancel"</button>
        <button class="primary" disabled={@sea is none}>"Start"</button>
      </footer>
    </form>
  </dialog.Dialog>
}
