// What the map asks for, and how the player is doing.
import icons { Icon }
import ../game
import ../rules/town { Heading }

pub view Panel() {
  <aside class="panel" aria-label="Progress">
    <header>
      <p class="eyebrow">"Map {game.number} · {game.town.cycle} s cycle"</p>
      <h2>{game.map.title}</h2>
    </header>
    <p class="brief">{game.map.brief}</p>
    <dl class="meters">
      for heading in game.town.headings() { <Meter heading={heading}/> }
    </dl>
  </aside>
}

fn arrow(heading: Heading) -> icons.Drawing {
  match heading {
    :east => icons.arrow_right
    :west => icons.arrow_left
    :south => icons.arrow_down
    :north => icons.arrow_up
  }
}

// The bar has a notch at each star's width, and a little room past the last.
view Meter(heading: Heading) {
  live width = game.town.ribbon(heading).width
  live full = game.targets.best() + 3

  <div class="meter {heading.name}" class.blocked={@width == 0}>
    <dt><Icon name={arrow(heading)}/>{heading.title}</dt>
    <dd class="width">
      if @width == 0 { "Blocked" } else { "{@width} s" }
    </dd>
    <dd class="bar" aria-hidden="true">
      <span class="fill" style.width="{100 * min(@width, @full) / @full}%"></span>
      for i, goal in game.targets.widths key i {
        <span class="notch" style.left="{100 * goal / @full}%"></span>
      }
    </dd>
  </div>
}
