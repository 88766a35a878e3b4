// What the map asks for, and how the player is doing.
import icons { Icon }
import ../game
import ../rules/town { Heading }
import ../sharing
import ./help { Legend }
import ./tools { Tools }
import ./verdict { Verdict }

pub view Panel() {
  <aside class="panel" class.perfect={game.stars == 3} aria-label="Progress">
    <header>
      <div>
        <p class="eyebrow">
          if game.number is some(number) { "Map {number}" } else { "My town" }
          " · {game.town.cycle} s cycle"
        </p>
        <h2 class.long={game.map.title.size > 16}>{game.map.title}</h2>
      </div>
      <button
        class="icon share"
        aria-label="Share this map"
        data-tip="Share this map"
        on.click={sharing.share_map()}
      >
        <Icon name={icons.share_2}/>
      </button>
      <StarRow/>
    </header>
    <p class="brief" class.stock={not game.is_in_city}>{game.map.brief}</p>
    <dl class="meters">
      for heading in game.town.headings() { <Meter heading={heading}/> }
    </dl>
    <div class="controls">
      <Verdict/>
      <Tools/>
    </div>
    if not game.town.has_crossing() { <div class="key"><Legend/></div> }
  </aside>
}

// A star is filled while the dials earn it, and keeps a gold outline once it's been won.
view StarRow() {
  <ol class="stars" aria-label="Stars">
    for i, goal in game.goals.widths key i {
      <li class.earned={i < game.stars} class.won={i < game.stars_won}>
        <Icon name={icons.star}/>
        "{goal} s"
      </li>
    }
  </ol>
}

fn arrow(heading: Heading) -> icons.Drawing {
  match heading {
    :east => icons.arrow_right
    :west => icons.arrow_left
    :south => icons.arrow_down
    :north => icons.arrow_up
  }
}

// The bar has a notch at each star's width, and a little room past the last.
view Meter(heading: Heading) {
  live width = game.town.ribbon(heading).width
  live full = game.goals.best() + 3

  <div class="meter {heading.name}" class.blocked={@width == 0}>
    <dt><Icon name={arrow(heading)}/>{heading.title}</dt>
    <dd class="width">
      if @width == 0 { "Blocked" } else { "{@width} s" }
    </dd>
    <dd class="bar" aria-hidden="true">
      <span class="fill" style.width="{100 * min(@width, @full) / @full}%"></span>
      for i, goal in game.goals.widths key i {
        <span class="notch" style.left="{100 * goal / @full}%"></span>
      }
    </dd>
  </div>
}
