// An avenue's chart of distance against time.
import ../clock
import ../game { Choice }
import ../rules/light { Light }
import ../rules/plot { Strip }
import ../rules/town { Avenue, Heading }
import ../rules/traffic { Traffic }
import ../screen
import ./frame { Frame, along, flip, percent_along, units_per_place }
import ./handle { Handle }

pub view Chart(avenue: Avenue) {
  live frame = Frame.of(game.map.town, avenue, screen.is_narrow)

  <div class="chart-box">
    <Drawing frame={@frame}/>
    <Present frame={@frame}/>
    for (index, place) in game.town.places_on(avenue) key index {
      <Handle
        choice={Choice { junction: index, avenue }}
        motion={:sliding}
        class="column {avenue.name}"
        data-junction={game.town.junctions[index].name}
        style.--along="{percent_along(avenue, place)}%"
      />
    }
  </div>
}

view Drawing(frame: Frame) {
  avenue = frame.avenue

  <svg
    class="chart {avenue.name}"
    viewBox={frame.view_box()}
    role="img"
    aria-label="{avenue.title}: the lights and ribbons, by distance and time"
  >
    <g transform={flip(avenue)}>
      <TimeLines frame={frame}/>
      for heading in avenue.headings() { <Bands frame={frame} heading={heading}/> }
      for index, junction in game.town.junctions key index {
        place = junction.place_on(avenue) else continue
        <g class="stripes" data-junction={junction.name} transform="translate({along(place)} 0)">
          <Stripes frame={frame} light={junction.light_for(avenue)}/>
          if game.hinted(Choice { junction: index, avenue }) is some(wanted) {
            <Outlines frame={frame} light={wanted}/>
          }
        </g>
      }
      <TimeLabels frame={frame}/>
    </g>
  </svg>
}

fn ticks(frame: Frame) -> List<Int> { List.filled_by((frame.seconds - 3) / 10, n => (n + 1) * 10) }

view TimeLines(frame: Frame) {
  for second in ticks(frame) {
    <path class="tick" d="M 0 {frame.at(second)} h {frame.length}"/>
  }
  <path class="cycle-end" d="M 0 {frame.at(game.town.cycle)} h {frame.length}"/>
}

view TimeLabels(frame: Frame) {
  for second in ticks(frame) if second % 20 == 0 {
    <text class="time" transform="translate(10 {frame.at(second)}) {flip(frame.avenue)}">
      "{second} s"
    </text>
  }
}

view Bands(frame: Frame, heading: Heading) {
  live route = game.town.route(heading)

  <g class="bands {heading.name}">
    <path
      class="beam"
      d={plot.beam_strips(@route, heading).map(strip => rays(frame, strip)).join(" ")}
    />
    for i, strip in plot.ribbon_strips(@route, heading) key i {
      <path class="ribbon" d={outline(frame, strip)}/>
    }
  </g>
}

fn outline(frame: Frame, strip: Strip) -> Text {
  width = frame.at(strip.width)
  "M {along(strip.from)} {frame.at(strip.time)} v {width}"
    + " L {along(strip.to)} {frame.at(strip.end_time() + strip.width)} v {-width} Z"
}

// A beam is drawn as one thin ray for each second.
fn rays(frame: Frame, strip: Strip) -> Text {
  slant = "l {along(strip.to - strip.from)} {frame.at(strip.end_time() - strip.time)}"
  List
    .filled_by(
      strip.width,
      n => "M {along(strip.from)} {frame.later(F64(strip.time + n) + 0.5)} {slant}",
    )
    .join(" ")
}

// Red is a thick bar and green a thin line, so that they differ by more than their color.
view Stripes(frame: Frame, light: Light) {
  for i, span in plot.greens(light) key i {
    <rect
      class="green"
      x="-2.5"
      width="5"
      y={frame.at(span.from)}
      height={frame.at(span.to - span.from)}
    />
  }
  for i, span in plot.reds(light) key i {
    <rect
      class="red"
      x="-7"
      width="14"
      rx="2"
      y={frame.at(span.from)}
      height={frame.at(span.to - span.from)}
    />
  }
}

// These mark where a hint would have the reds go.
view Outlines(frame: Frame, light: Light) {
  for i, span in plot.reds(light) key i {
    <rect
      class="hinted"
      x="-12"
      width="24"
      rx="3"
      y={frame.at(span.from)}
      height={frame.at(span.to - span.from)}
    />
  }
}

// The street as it is now is one line across the chart, with a dot for each car in a ribbon.
view Present(frame: Frame) {
  live now = frame.later(clock.time.floor_mod(F64(frame.seconds)))

  <svg class="present" viewBox={frame.view_box()} aria-hidden="true">
    <g transform="{flip(frame.avenue)} translate(0 {@now.to_fixed(2)})">
      <path class="now" d="M 0 0 h {frame.length}"/>
      for heading in frame.avenue.headings() { <Dots heading={heading}/> }
    </g>
  </svg>
}

view Dots(heading: Heading) {
  live flow = Traffic.of(game.town.route(heading))

  for i, car in @flow.cars_at(clock.time) if car.lane == :rider key i {
    place = if heading.is_reversed { F64(heading.avenue.length) - car.place } else { car.place }
    <circle class="dot {heading.name}" cx={(place * F64(units_per_place)).to_fixed(1)} r="3.5"/>
  }
}
