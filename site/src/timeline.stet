// The twelve years of their lives, with the weather that each will bring.
import icons { Icon }
import widgets/toasts
import ./play
import ./rules/sea { Weather, life_years, tide_of_year, tides_per_year }
import ./rules/years { quake_damage, shelter_from }
import ./wording

pub view Timeline() {
  live year = play.passage.latest()?.number else play.game.year()

  <div class="timeline">
    <p>
      <b>"Year {@year} of {life_years}"</b>
      if not play.game.is_over() {
        <small>" tide {tide_of_year(play.game.tide)} of {tides_per_year}"</small>
      }
    </p>
    <ol>
      for i, weather in play.game.sea.weather key i {
        youth = (play.game.tide - i * tides_per_year).clamp(0, tides_per_year)
        <li
          class="weather-{weather.name}"
          class.sheltered={is_sheltered(weather)}
          class.crab-year={play.game.crab.door_in(i + 1) is not none}
          class.bred={play.game.year() <= i < @year}
          style.background-size="{youth * 100 / tides_per_year}% 100%"
        >
          <YearButton number={i + 1} weather={weather}/>
        </li>
      }
    </ol>
  </div>
}

fn is_sheltered(weather: Weather) -> Bool { play.game.home.is_sheltered_from(weather) }

// A finger can't open a tooltip, so a press shows the same words.
view YearButton(number: Int, weather: Weather) {
  crab_door = play.game.crab.door_in(number)
  news = crab_door.map(door => " {wording.crab_news(play.game, door)}") else ""
  tip = "Year {number}: {outlook(weather)}{news}"

  <button
    class="plain"
    aria-label="Year {number}: {weather.label}{crab_door.map(door => ", crab's door: {door.label}") else ""}"
    data-tip={tip}
    on.click={toasts.show(tip, duration: 8s)}
  >
    if crab_door is none or weather != :calm { <WeatherIcon weather={weather}/> }
    if crab_door is some(door) {
      <small class={play.game.visit_to(door).name}>{door.label}</small>
    }
  </button>
}

view WeatherIcon(weather: Weather) {
  match weather {
    :calm => "·"
    :bloom => <Icon name={icons.sparkles}/>
    :lean => <Icon name={icons.moon}/>
    :storm => <Icon name={icons.wind}/>
    :quake => <Icon name={icons.activity}/>
  }
}

fn outlook(weather: Weather) -> Text {
  effect: Text = match weather {
    :calm => return "Calm."
    :bloom => "the sponge catches half as much again"
    :lean => "the sponge catches half as much"
    :storm => "the strongest clear door silts up for good"
    :quake => "the sponge loses {quake_damage} health"
  }

  unless =
    shelter_from(weather).map(shelter => ", unless they have the {shelter.label.lower_ascii()}")
  "{weather.label}. If they settled in an earlier year, {effect}{unless else ""}."
}
