import widgets/dialog
import widgets/shortcuts { Command }
import ./play
import ./rules/crab { last_shooing_tide, shooing_tides }
import ./rules/game { Order, max_furnishings }
import ./rules/years { appetite }

pub type Shortcut = give(Order) | take_back | switch | help

const all_commands: List<Command<Shortcut>> = [
  Command { id: :give(:molt), label: "Molt", keys: "m" },
  Command { id: :give(:tend), label: "Tend the sponge", keys: "t" },
  Command { id: :give(:rest), label: "Rest", keys: "r" },
  Command { id: :give(:shoo), label: "Shoo the crab", keys: "c" },
  Command { id: :take_back, label: "Take back the latest order", keys: "u" },
  Command { id: :switch, label: "Switch shrimp, if both are free", keys: "s" },
  Command { id: :help, label: "Show this help", keys: "?" },
]

pub fn commands(has_crab: Bool) -> List<Command<Shortcut>> {
  all_commands.filter(command => has_crab or command.id != :give(:shoo))
}

pub view Help(on.close) {
  <dialog.Dialog class="help" aria-labelledby="help-title" on.close={on.close()}>
    <h2 id="help-title" tabindex="-1" autofocus>"How to play"</h2>
    <p>
      "In the deep Pacific, pairs of young shrimp swim into a glass sponge called Venus's flower "
      "basket, and grow too big to leave. Help Pip and Juno send out as many young as they can."
    </p>
    <ul>
      <li><b>"Forage"</b>" to fill the larder. Time waits whenever a shrimp needs an errand."</li>
      <li>
        <b>"Clear"</b>" a silted door to let its current in. Only a shrimp that fits can do it."
      </li>
      <li><b>"Tend"</b>" the sponge to raise its health."</li>
      <li>
        <b>"Furnish"</b>
        " it with up to {max_furnishings} finds, to suit the weather on the bar at the top."
      </li>
      <li>
        <b>"Molt"</b>" to carry more. A door has to be wider than the shrimp, so each molt closes "
        "two for good. A shrimp puts off any molt that would lock it outside."
      </li>
      <li>
        <b>"Take back"</b>" your latest order, and any tides since, for free. Press it again for "
        "the order before. It can't go back past a shell that's come off or a door that's plugged."
      </li>
    </ul>
    <p>
      "After four molts each, they're home for good. Every later year brings current × health in "
      "food. They eat {appetite}, and the rest becomes young. So a longer youth makes a better home, "
      "but leaves fewer broods."
    </p>
    <p>
      <b>"The crab"</b>
      " comes if you choose it under New game. In each of years 1 to 4 it takes the "
      "door that's named on the bar, and no shrimp or current gets through. Trips go by another door, "
      "or round the outside. When the year ends, or the pair settles, its shell plugs that door for good."
    </p>
    <p>
      "To save the door, "<b>"Shoo"</b>" the crab by tide {last_shooing_tide}. That takes "
      "{shooing_tides} tides and no food, but only a shrimp that's already too big for the door can do it."
    </p>
    <shortcuts.Sheet commands={commands(play.game.has_crab())}/>
    <footer>
      <button type="button" class="primary" on.click={on.close()}>"Back to the sea"</button>
    </footer>
  </dialog.Dialog>
}
