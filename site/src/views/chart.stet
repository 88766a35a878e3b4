// An avenue's chart of distance against time.
import ../game
import ../rules/light { Light }
import ../rules/plot { Strip }
import ../rules/town { Avenue, Heading }
import ./frame { Frame, along, flip, percent_along }
import ./handle { Handle }

pub view Chart(avenue: Avenue) {
  <div class="chart-box">
    <Drawing avenue={avenue}/>
    for (index, place) in game.town.places_on(avenue) key index {
      <Handle
        junction={index}
        avenue={avenue}
        motion={:sliding}
        class="column {avenue.name}"
        data-junction={game.town.junctions[index].name}
        style.--along="{percent_along(avenue, place)}%"
      />
    }
  </div>
}

view Drawing(avenue: Avenue) {
  live frame = Frame.of(game.town, avenue)

  <svg
    class="chart {avenue.name}"
    viewBox={@frame.view_box()}
    role="img"
    aria-label="{avenue.title}: the lights and ribbons, by distance and time"
  >
    <g transform={flip(avenue)}>
      <TimeLines frame={@frame}/>
      for heading in avenue.headings() { <Bands frame={@frame} heading={heading}/> }
      for index, junction in game.town.junctions key index {
        place = junction.place_on(avenue) else continue
        <g class="stripes" data-junction={junction.name} transform="translate({along(place)} 0)">
          <Stripes frame={@frame} light={junction.light_for(avenue)}/>
        </g>
      }
      <TimeLabels frame={@frame}/>
    </g>
  </svg>
}

fn ticks(frame: Frame) -> List<Int> { List.filled_by((frame.seconds - 3) / 10, n => (n + 1) * 10) }

view TimeLines(frame: Frame) {
  for second in ticks(frame) {
    <path class="tick" d="M 0 {frame.at(second)} h {frame.length}"/>
  }
  <path class="cycle-end" d="M 0 {frame.at(game.town.cycle)} h {frame.length}"/>
}

view TimeLabels(frame: Frame) {
  for second in ticks(frame) if second % 20 == 0 {
    <text class="time" transform="translate(10 {frame.at(second)}) {flip(frame.avenue)}">
      "{second} s"
    </text>
  }
}

view Bands(frame: Frame, heading: Heading) {
  live route = game.town.route(heading)

  <g class="bands {heading.name}">
    <path
      class="beam"
      d={plot.beam_strips(@route, heading).map(strip => outline(frame, strip)).join(" ")}
    />
    for i, strip in plot.ribbon_strips(@route, heading) key i {
      <path class="ribbon" d={outline(frame, strip)}/>
    }
  </g>
}

fn outline(frame: Frame, strip: Strip) -> Text {
  width = frame.at(strip.width)
  "M {along(strip.from)} {frame.at(strip.time)} v {width}"
    + " L {along(strip.to)} {frame.at(strip.end_time() + strip.width)} v {-width} Z"
}

// Red is a thick bar and green a thin line, so that they differ by more than their color.
view Stripes(frame: Frame, light: Light) {
  for i, span in plot.greens(light) key i {
    <rect
      class="green"
      x="-2.5"
      width="5"
      y={frame.at(span.from)}
      height={frame.at(span.to - span.from)}
    />
  }
  for i, span in plot.reds(light) key i {
    <rect
      class="red"
      x="-7"
      width="14"
      rx="2"
      y={frame.at(span.from)}
      height={frame.at(span.to - span.from)}
    />
  }
}
