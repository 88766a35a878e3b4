// One direction's rays and ribbon, on a chart.
import ../rules/plot { Strip }
import ../rules/town { Heading, Town }
import ./frame { Frame, along, flip }

pub view Bands(town: Town, frame: Frame, heading: Heading) {
  live route = town.route(heading)
  live beams = plot.beam_strips(@route, heading).flat_map(strip => rays(frame, strip))

  <g class="bands {heading.name}">
    <path class="beam" d={@beams.join(" ")}/>
    for i, strip in plot.ribbon_strips(@route, heading) key i {
      <path class="ribbon" d={outline(frame, strip)}/>
    }
  </g>
}

fn outline(frame: Frame, strip: Strip) -> Text {
  width = frame.at(strip.width)
  "M {along(strip.from)} {frame.at(strip.time)} v {width}"
    + " L {along(strip.to)} {frame.at(strip.end_time() + strip.width)} v {-width} Z"
}

// A beam is drawn as one thin ray for each second.
fn rays(frame: Frame, strip: Strip) -> List<Text> {
  slant = "l {along(strip.to - strip.from)} {frame.at(strip.end_time() - strip.time)}"
  first = F64(strip.time) + 0.5
  List.filled_by(strip.width, n => "M {along(strip.from)} {frame.later(first + F64(n))} {slant}")
}

// A tag on a ribbon gives its width, and the way that its cars are going.
pub view Tag(town: Town, frame: Frame, heading: Heading) {
  (place, time) = plot.tag_spot(town.route(heading), heading) else return

  <g transform="translate({along(place)} {frame.at(time)}) {flip(frame.avenue)}">
    <g class="tag {heading.name}">
      <rect x="-29" y="-11" width="58" height="22" rx="11"/>
      <text x="7">"{town.ribbon(heading).width} s"</text>
      <path
        d="M -5 0 H 5 M 1 -4 L 5 0 L 1 4"
        transform="translate(-16 0) rotate({bearing(heading)})"
      />
    </g>
  </g>
}

table bearing(heading: Heading) -> Int {
  :east  => 0
  :south => 90
  :west  => 180
  :north => 270
}
