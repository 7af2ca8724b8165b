// Beside the scene once youth is over: each year's brood, and the reckoning.
import ./best
import ./play
import ./rules/doors { Door }
import ./rules/years { Year, shelter_from }
import ./wording

pub view Chronicle() {
  live years = play.settled_years
  live largest = max(@years.map(year => year.young).max() else 0, 1)
  live begun = play.passage.begun_count()
  live is_done = play.passage.is_done()
  live has_crab = play.game.has_crab()

  <aside class="chronicle">
    <p class="forecast">
      <strong>{play.passage.total_hatched().with_commas()}</strong>
      " young sent into the sea"
    </p>
    if @has_crab { <p class="plugs">{plugs(play.game.plugged())}</p> }
    <ol>
      for year in @years[..@begun] {
        <li style.background-size="{year.young * 100 / @largest}% 3px">
          <span>"Year {year.number} "<small>{story(year)}</small></span>
          <b>" {year.young}"</b>
        </li>
      }
    </ol>
    <footer>
      if @is_done {
        sea = play.game.sea
        <button class="primary" on.click={play.start(sea.number, @has_crab)}>
          "Try this sea again"
        </button>
        <button on.click={play.start(sea.next_number(), @has_crab)}>
          "On to sea {sea.next_number()}"
        </button>
        if not @has_crab {
          <button on.click={play.start(sea.number, true)}>"Try this sea with the crab"</button>
        }

        young = best.score_for(play.game) else 0

        // This line takes the place of Skip, so a double click there doesn't start a new game.
        <p>
          "Your best in sea {sea.number}{wording.with_crab(play.game)} is {young.with_commas()}."
        </p>
      } else {
        <button on.click={play.skip_years()}>"Skip to the end"</button>
      }
    </footer>
  </aside>
}

fn plugs(doors: [Door]) -> Text {
  if doors.is_empty() {
    "The crab plugged no door."
  } else {
    "The crab plugged {wording.name_doors(doors)}."
  }
}

pub view Caption() {
  live year = play.passage.latest()
  live is_done = play.passage.is_done()

  if play.settled_years.is_empty() {
    <h2>"They left it too late"</h2>
    <p>"Broods come only once both shrimp have molted four times, and there are no years left."</p>
  } else if @is_done {
    young = play.passage.total_hatched()
    <h2>{verdict(young)}</h2>
    <p>
      if young == 0 {
        "The sponge caught too little to feed any young. Clear more doors, and tend it, next time."
      } else {
        "Every warm speck in the water is one of theirs, off to find a door that fits."
      }
    </p>
  } else if @year is some(year) {
    <h2>"Year {year.number}"</h2>
    <p>{story(year)}</p>
  } else {
    <h2>"Too big for the door"</h2>
    <p>"Pip and Juno are home for good. Now they live on what they arranged."</p>
  }
}

// A long search for good play found 1,400 to 1,800 young in each of the first five seas.
table verdict(young: Int) -> Str {
  0           => "Just the two of them"
  1..=299     => "A small family"
  300..=699   => "A lively nursery"
  700..=1049  => "A glittering cloud"
  1050..=1349 => "A blizzard of shrimp"
  else        => "A galaxy under the sea"
}

fn story(year: Year) -> Text {
  if year.is_sheltered and shelter_from(year.weather) is some(shelter) {
    return "{year.weather.label}, but they had the {shelter.label.lower_ascii()}"
  }

  match year.weather {
    :calm => "Calm water"
    :bloom => "A bloom brought half as much again"
    :lean => "A lean year halved the catch"
    :quake => "A quake left the sponge's health at {year.home.health}"
    :storm => if year.silted is some(door) {
      "A storm silted up the {door.label}"
    } else {
      "A storm found nothing to silt up"
    }
  }
}
