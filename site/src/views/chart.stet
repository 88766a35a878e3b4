// An avenue's chart of distance against time.
import ../chosen { Choice }
import ../clock
import ../game
import ../hints
import ../rules/hint { Hint }
import ../rules/light { Light }
import ../rules/plot { Span }
import ../rules/town { Avenue, Heading, Town }
import ../rules/traffic { Traffic }
import ../screen
import ./bands { Bands, Tag }
import ./frame { Frame, along, flip, percent_along, units_per_place }
import ./handle { Handle }

pub view Chart(avenue: Avenue) {
  live frame = Frame.of(game.map.town, avenue, screen.is_narrow)

  <div class="chart-box">
    <Drawing town={game.town} frame={@frame} hint={hints.shown}/>
    <Present frame={@frame}/>
    for (index, place) in game.town.places_on(avenue) key index {
      <Handle
        choice={Choice { junction: index, avenue }}
        motion={:sliding}
        class="column {avenue.name}"
        data-junction={game.town.junctions[index].name}
        style.--along="{percent_along(avenue, place)}%"
      />
    }
  </div>
}

// The part of a chart that stands still, which the editor shows too.
pub view Drawing(town: Town, frame: Frame, hint: Hint? = none) {
  avenue = frame.avenue

  <svg
    class="chart {avenue.name}"
    viewBox={frame.view_box()}
    role="img"
    aria-label="{avenue.title}: the lights and ribbons, by distance and time"
  >
    <g transform={flip(avenue)}>
      <TimeLines frame={frame} cycle={town.cycle}/>
      for heading in avenue.headings() { <Bands town={town} frame={frame} heading={heading}/> }
      for index, junction in town.junctions key index {
        place = junction.place_on(avenue) else continue
        hinted = hint?.light_at(index, avenue)
        <g class="stripes" data-junction={junction.name} transform="translate({along(place)} 0)">
          <Stripes frame={frame} light={junction.light_for(avenue)} hinted={hinted}/>
        </g>
      }
      <TimeLabels frame={frame}/>
      for heading in avenue.headings() { <Tag town={town} frame={frame} heading={heading}/> }
    </g>
  </svg>
}

fn ticks(frame: Frame) -> List<Int> { List.filled_by((frame.seconds - 3) / 10, n => (n + 1) * 10) }

view TimeLines(frame: Frame, cycle: Int) {
  for second in ticks(frame) {
    <path class="tick" d="M 0 {frame.at(second)} h {frame.length}"/>
  }
  <path class="cycle-end" d="M 0 {frame.at(cycle)} h {frame.length}"/>
}

view TimeLabels(frame: Frame) {
  for second in ticks(frame) if second % 20 == 0 {
    <text class="time" transform="translate(10 {frame.at(second)}) {flip(frame.avenue)}">
      "{second} s"
    </text>
  }
}

// Red is a thick bar and green a thin line, so that they differ by more than their color.
view Stripes(frame: Frame, light: Light, hinted: Light?) {
  <Bars frame={frame} spans={plot.greens(light)} kind="green" thickness={5.0}/>
  <Bars frame={frame} spans={plot.reds(light)} kind="red" thickness={12.0}/>
  if hinted is some(wanted) {
    <Bars frame={frame} spans={plot.reds(wanted)} kind="hinted" thickness={24.0}/>
  }
}

view Bars(frame: Frame, spans: [Span], kind: Literal, thickness: F64) {
  for i, span in spans key i {
    (top, height) = (frame.at(span.from), frame.at(span.to - span.from))
    <rect class={kind} x={-thickness / 2.0} y={top} width={thickness} height={height} rx="2"/>
  }
}

// The street as it is now is one line across the chart, with a dot for each car in a ribbon.
view Present(frame: Frame) {
  live now = frame.later(clock.time.floor_mod(F64(frame.seconds)))

  <svg class="present" viewBox={frame.view_box()} aria-hidden="true">
    <g transform="{flip(frame.avenue)} translate(0 {@now.to_fixed(2)})">
      <path class="now" d="M 0 0 h {frame.length}"/>
      for heading in frame.avenue.headings() { <Dots heading={heading}/> }
    </g>
  </svg>
}

view Dots(heading: Heading) {
  live flow = Traffic.of(game.town.route(heading))

  for i, car in @flow.cars_at(clock.time) if car.lane == :rider key i {
    place = if heading.is_reversed { F64(heading.avenue.length) - car.place } else { car.place }
    <circle class="dot {heading.name}" cx={(place * F64(units_per_place)).to_fixed(1)} r="5.5"/>
  }
}
