// The row of maps, each with the stars that have been won on it.
import icons { Icon }
import ../game
import ../rules/maps
import ../saves
import ../travel

pub view MapList() {
  live road = if game.number is some(number) and number >= maps.road_start {
    number
  } else {
    saves.progress.furthest_road()
  }

  <nav aria-label="Maps">
    for index, map in maps.all key index {
      <MapButton
        number={index + 1}
        title={map.title}
        class.crossed={map.town.has_crossing()}
        aria-label="Map {index + 1}"
      >
        "{index + 1}"
      </MapButton>
    }
    <MapButton number={@road} title="Open Road" aria-label="Open Road">
      <Icon name={icons.infinity}/>
    </MapButton>
  </nav>
  <p class="total">
    <Icon name={icons.star}/>
    "{saves.progress.total_stars()} of {3 * maps.all.size}"
    <span class="sr-only">" stars"</span>
  </p>
}

view MapButton(number: Int, title: Str, children: view(), ...button) {
  live stars = saves.progress.stars(number)
  live is_open = number == game.number

  <button
    class="plain"
    aria-current={if @is_open { "true" } else { "false" }}
    aria-description={@stars.with_noun("star", "stars")}
    data-tip={title}
    on.click={if not @is_open { travel.go_to_map(number) }}
    ...
  >
    children()
    <span class="pips">
      for pip in 0..3 { <span class="pip" class.won={pip < @stars}></span> }
    </span>
  </button>
}
