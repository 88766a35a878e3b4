// The town from above, with its lights and its cars.
import icons { Icon }
import ../clock
import ../game
import ../rules/town { Heading }
import ../rules/traffic { Car, Traffic }
import ./frame { along, units_per_place }
import ./ground { Ground, avenue_half }
import ./scenery { Scenery }

// A light's stop line is at the near edge of its junction, so each car is drawn this far back.
const setback = avenue_half + 2

pub view Street() {
  live ground = Ground.of(game.map.town)

  <div class="street">
    <Scenery ground={@ground} seed={game.number else game.town.cycle} is_festive={game.stars == 3}/>
    // What moves has a drawing of its own, so that the scenery isn't painted again for each frame.
    <svg
      class="traffic"
      viewBox={@ground.view_box()}
      role="img"
      aria-label="Cars driving through the town"
    >
      for heading in game.town.headings() {
        <g class="stream {heading.name}" transform={@ground.facing(heading)}>
          <Signals heading={heading}/>
          <Cars heading={heading}/>
        </g>
      }
    </svg>
    <button
      class="small"
      aria-label={if clock.is_running { "Pause" } else { "Drive" }}
      on.click={clock.toggle()}
    >
      if clock.is_running {
        <Icon name={icons.pause}/><span>"Pause"</span>
      } else {
        <Icon name={icons.play}/><span>"Drive"</span>
      }
    </button>
  </div>
}

view Signals(heading: Heading) {
  live route = game.town.route(heading)

  for stop in @route.stops key stop.at {
    <g
      class="signal"
      class.go={stop.light.is_green(clock.second)}
      transform="translate({along(stop.at) - setback + 2} 0)"
    >
      <circle class="glow" cy="24" r="22"/>
      <path class="line" d="M 0 2 V 20"/>
      <circle class="lamp" cy="25" r="4"/>
    </g>
  }
}

view Cars(heading: Heading) {
  live flow = Traffic.of(game.town.route(heading))

  for i, car in @flow.cars_at(clock.time) key i { <Vehicle car={car}/> }
}

// A car is drawn with its nose at the origin, facing right.
view Vehicle(car: Car) {
  live nose = car.place * F64(units_per_place) - F64(setback)

  <g
    class="car {car.lane.name}"
    class.waiting={car.is_waiting}
    transform="translate({@nose.to_fixed(1)} {if car.lane == :rider { 6 } else { 15 }})"
  >
    <path class="headlights" d="M 0 -3 L 13 -5.5 V 5.5 L 0 3 Z"/>
    <rect class="paint" x="-14" y="-3.75" width="14" height="7.5" rx="2.6"/>
    <path class="glass" d="M -4.3 -2.8 v 5.6 M -11 -2.6 v 5.2"/>
    <path class="brakes" d="M -14.2 -3.4 v 2.4 m 0 2 v 2.4"/>
  </g>
}
