// The parts of the town that stand still.
import ../rules/town { Avenue }
import ./frame { flip }
import ./ground { Ground, Road, avenue_half }

pub view Scenery(ground: Ground) {
  <svg class="scenery" viewBox={ground.view_box()} aria-hidden="true">
    <rect class="land" width={ground.width} height={ground.height}/>
    <Roads avenue={:main} roads={ground.rows} length={ground.width}/>
    <Roads avenue={:crossing} roads={ground.columns} length={ground.height}/>
    <Markings avenue={:main} roads={ground.rows} crossed_by={ground.columns} length={ground.width}/>
    <Markings
      avenue={:crossing}
      roads={ground.columns}
      crossed_by={ground.rows}
      length={ground.height}
    />
  </svg>
}

view Roads(avenue: Avenue, roads: [Road], length: Int) {
  <g transform={flip(avenue)}>
    for road in roads key road.at {
      <rect class="road" y={road.at - road.half()} width={length} height={2 * road.half()}/>
    }
  </g>
}

// An avenue's lines stop short of each junction, where a side street has a zebra crossing.
view Markings(avenue: Avenue, roads: [Road], crossed_by: [Road], length: Int) {
  for road in roads if road.is_avenue key road.at {
    <g transform="{flip(avenue)} translate(0 {road.at})">
      <path class="median" d="M 0 0 H {length}"/>
      <path class="lanes" d="M 0 -10.5 H {length} M 0 10.5 H {length}"/>
      for other in crossed_by key other.at {
        <rect class="road" x={other.at - avenue_half} y="-19" width={2 * avenue_half} height="38"/>
        if not other.is_avenue {
          <path class="zebra" d="M {other.at - 14} -18 v 37 M {other.at + 14} -18 v 37"/>
        } else {
          <rect class="box" x={other.at - 16} y="-16" width="32" height="32" rx="3"/>
        }
      }
    </g>
  }
}
