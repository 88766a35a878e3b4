// The dials, in a row between each street and its chart.
import icons { Icon }
import ../chosen { Choice }
import ../clock
import ../game
import ../hints
import ../rules/light { Light }
import ../rules/town { Avenue, Junction }
import ../turns
import ./focus { dial_id }
import ./frame { percent_along, room_at }
import ./handle { Handle }

pub view Dials(avenue: Avenue) {
  <div class="dials {avenue.name}" role="group" aria-label="Dials on {avenue.title}">
    for (index, place) in game.town.places_on(avenue) key index {
      <div
        class="post"
        style.--along="{percent_along(avenue, place)}%"
        style.--room="{percent_along(avenue, room_at(game.town, avenue, place))}%"
      >
        <Dial index={index} junction={game.town.junctions[index]} avenue={avenue}/>
      </div>
    }
  </div>
}

view Dial(index: Int, junction: Junction, avenue: Avenue) {
  live light = junction.light_for(avenue)
  live choice = Choice { junction: index, avenue }

  fn press(key: KeyEvent) {
    if key.ctrl or key.alt or key.meta { return }
    seconds = key_step(key.key) else return
    key.prevent_default()
    chosen.set(@choice)
    turns.nudge(index, if key.shift { seconds * 5 } else { seconds })
  }

  <Handle
    choice={@choice}
    motion={:round}
    id={dial_id(@choice)}
    class="dial"
    class.shared={junction.is_shared()}
    role="slider"
    tabindex="0"
    aria-label={label(junction, avenue)}
    aria-valuemin="0"
    aria-valuemax={@light.cycle - 1}
    aria-valuenow={@light.start}
    aria-valuetext="Green for {@light.green} seconds, from second {@light.start}"
    aria-readonly={junction.is_locked}
    on.focus={chosen.set(@choice)}
    on.keydown={press(event)}
  >
    <Face light={@light} hinted={hints.shown?.light_at(index, avenue)}/>
  </Handle>
  <span class="name">
    if junction.is_locked { <span class="mark lock"><Icon name={icons.lock}/></span> }
    if junction.is_shared() { <span class="mark"><Icon name={icons.link}/></span> }
    {junction.name}
  </span>
}

fn label(junction: Junction, avenue: Avenue) -> Text {
  if junction.is_shared() { "{junction.name}, for {avenue.title}" } else { junction.name }
}

// Down and right mean later, since that's the way that time runs on the charts.
table key_step(key: Str) -> Int? {
  "ArrowDown" or "ArrowRight" => 1
  "ArrowUp" or "ArrowLeft"    => -1
  else                        => none
}

// One turn round the face is one cycle, which starts at the top. The hand points at the present.
view Face(light: Light, hinted: Light?) {
  live hand = (360.0 * clock.time / F64(light.cycle)).floor_mod(360.0)

  <svg viewBox="-50 -50 100 100" aria-hidden="true">
    <circle class="body" r="47"/>
    <g class="ring" transform={rotation(light)}>
      <circle class="grooves" r="45" pathLength="36"/>
      <circle
        class="red"
        r="34"
        pathLength={light.cycle}
        stroke-dasharray="0 {light.green} {light.cycle - light.green} 0"
      />
      <circle
        class="green"
        r="34"
        pathLength={light.cycle}
        stroke-dasharray="{light.green} {light.cycle}"
      />
      <circle class="knob" cx="34" r="8"/>
    </g>
    if hinted is some(wanted) {
      <circle class="hinted" cx="34" r="12" transform={rotation(wanted)}/>
    }
    <circle class="lamp" class.go={light.is_green(clock.second)} r="19"/>
    <path class="hand" d="M -4 -19 L 0 -29 L 4 -19 Z" transform="rotate({@hand.to_fixed(1)})"/>
    <text class="reading">{light.start}</text>
  </svg>
}

// A circle's stroke starts on its right, which is a quarter turn from the top.
fn rotation(light: Light) -> Text { "rotate({F64(360 * light.start) / F64(light.cycle) - 90.0})" }
