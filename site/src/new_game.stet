import widgets/dialog
import ./play
import ./rules/sea { SeaNumber }

pub view NewGame(on.close) {
  var sea: SeaNumber? = play.game.sea.number
  var has_crab = play.game.has_crab()

  fn start() {
    number = @sea else return
    play.start(number, @has_crab)
    on.close()
  }

  <dialog.Dialog aria-labelledby="new-title" on.close={on.close()}>
    <h2 id="new-title">"Raise a new pair"</h2>
    <p>
      "Each sea has its own currents, food and weather, and is the same for everyone. "
      if not play.game.is_over() { "Starting one ends the game that you're in." }
    </p>
    <form on.submit={start()}>
      <label>"Sea number" <input inputmode="numeric" value={edit @sea}/></label>
      <label>
        <input type="checkbox" aria-describedby="crab-hint" checked={edit @has_crab}/>
        "With the crab"
      </label>
      <small id="crab-hint">
        "It takes a door in each of the first four years, unless they grow in time to shoo it."
      </small>
      <footer>
        <button type="button" on.click={on.close()}>"Cancel"</button>
        <button class="primary" disabled={@sea is none}>"Start"</button>
      </footer>
    </form>
  </dialog.Dialog>
}
