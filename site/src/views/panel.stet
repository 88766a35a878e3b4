// What the map asks for, and how the player is doing.
import icons { Icon }
import ../game
import ../rules/hint { Hint }
import ../rules/maps
import ../rules/town { Avenue, Heading }
import ./help { Legend }
import ./tools { Tools }

pub view Panel() {
  <aside class="panel" class.perfect={game.stars == 3} aria-label="Progress">
    <header>
      <div>
        <p class="eyebrow">"Map {game.number} · {game.town.cycle} s cycle"</p>
        <h2>{game.map.title}</h2>
      </div>
      <StarRow/>
    </header>
    <p class="brief">{game.map.brief}</p>
    <dl class="meters">
      for heading in game.town.headings() { <Meter heading={heading}/> }
    </dl>
    <div class="controls">
      <Verdict/>
      <Tools/>
    </div>
    if not game.town.has_crossing() { <div class="key"><Legend/></div> }
  </aside>
}

view Verdict() {
  <div class="verdict">
    <p role="status">{verdict()}</p>
    if game.progress.stars(game.number) > 0 and game.number < maps.all.size {
      <button class.primary={game.stars == 3} on.click={game.open(game.number + 1)}>
        "Next map"
      </button>
    }
  </div>
}

fn advice(hint: Hint) -> Text {
  junction = hint.wanted()
  side = if junction.is_shared() { " on {Avenue.main.title}" } else { "" }
  turn = "Turn {junction.name} to {junction.light.start}{side}."
  if hint.dials_left == 1 {
    return "{turn} That gives every ribbon {hint.width} s or more."
  }

  "{turn} It's the first of {hint.dials_left} dials to turn for {hint.width} s."
}

fn verdict() -> Text {
  if game.hint is some(hint) { return advice(hint) }
  if game.score == 0 {
    return "Open a ribbon in every direction for the first star."
  }

  if game.targets.next_after(game.score) is some(goal) {
    return "Green all the way! Widen every ribbon to {goal} s for the next star."
  }

  if game.progress.total_stars() == 3 * maps.all.size {
    "That's every star on every map. The whole town gets home early."
  } else {
    "Perfect! No setting of the dials gives every ribbon more than {game.score} s."
  }
}

// A star is filled while the dials earn it, and keeps a gold outline once it's been won.
view StarRow() {
  <ol class="stars" aria-label="Stars">
    for i, goal in game.targets.widths key i {
      <li class.earned={i < game.stars} class.won={i < game.progress.stars(game.number)}>
        <Icon name={icons.star}/>
        "{goal} s"
      </li>
    }
  </ol>
}

fn arrow(heading: Heading) -> icons.Drawing {
  match heading {
    :east => icons.arrow_right
    :west => icons.arrow_left
    :south => icons.arrow_down
    :north => icons.arrow_up
  }
}

// The bar has a notch at each star's width, and a little room past the last.
view Meter(heading: Heading) {
  live width = game.town.ribbon(heading).width
  live full = game.targets.best() + 3

  <div class="meter {heading.name}" class.blocked={@width == 0}>
    <dt><Icon name={arrow(heading)}/>{heading.title}</dt>
    <dd class="width">
      if @width == 0 { "Blocked" } else { "{@width} s" }
    </dd>
    <dd class="bar" aria-hidden="true">
      <span class="fill" style.width="{100 * min(@width, @full) / @full}%"></span>
      for i, goal in game.targets.widths key i {
        <span class="notch" style.left="{100 * goal / @full}%"></span>
      }
    </dd>
  </div>
}
