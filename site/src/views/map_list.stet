// The row of maps, each with the stars that have been won on it.
import icons { Icon }
import ../game
import ../rules/maps

pub view MapList() {
  <nav aria-label="Maps">
    for index, map in maps.all key index {
      number = index + 1
      stars = game.progress.stars(number)
      <button
        class="plain"
        class.crossed={map.town.shared_index() is not none}
        aria-current={if number == game.number { "true" } else { "false" }}
        aria-label="Map {number}"
        aria-description="{map.title}, {stars.with_noun("star", "stars")}"
        data-tip={map.title}
        on.click={game.open(number)}
      >
        "{number}"
        <span class="pips">
          for pip in 0..3 { <span class="pip" class.won={pip < stars}></span> }
        </span>
      </button>
    }
  </nav>
  <p class="total">
    <Icon name={icons.star}/>
    "{game.progress.total_stars()} of {3 * maps.all.size}"
    <span class="sr-only">" stars"</span>
  </p>
}
