import ./play
import ./question { Question }
import ./rules/sea { SeaNumber }

pub view NewGame(on.close) {
  var sea: SeaNumber? = play.game.sea.number
  var has_crab = play.game.has_crab()

  fn start() {
    number = @sea else return
    play.start(number, @has_crab)
    on.close()
  }

  <Question title="Raise a new pair" on.close={on.close()}>
    <p>
      "Each sea has its own currents, food and weather, and is the same for everyone. "
      if not play.game.is_over() { "Starting one ends the game that you're in." }
    </p>
    <form on.submit={start()}>
      <label>"Sea number" <input inputmode="numeric" autofocus value={edit @sea}/></label>
      <label>
        <input type="checkbox" aria-describedby="crab-hint" checked={edit @has_crab}/>
        "With the crab"
      </label>
      <small id="crab-hint">
        "It takes a door in each of the first four years, unless they grow in time to shoo it."
      </small>
      <footer>
        <button type="button" on.click={on.close()}>"Cancel"</button>
        <button class="primary" disabled={@sea is none}>"Start"</button>
      </footer>
    </form>
  </Question>
}
