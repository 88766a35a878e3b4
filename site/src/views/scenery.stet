// The parts of the town that stand still.
import ../rules/town { Avenue }
import ./frame { flip }
import ./ground { Ground, Road, avenue_half }
import ./lots { Box, Tree }

// Every window lights up when the town is festive.
pub view Scenery(ground: Ground, seed: Int, is_festive: Bool) {
  live built = lots.lay_out(ground, seed)

  <svg class="scenery" class.festive={is_festive} viewBox={ground.view_box()} aria-hidden="true">
    <rect class="land" width={ground.width} height={ground.height}/>
    <Roads avenue={:main} roads={ground.rows} length={ground.width}/>
    <Roads avenue={:crossing} roads={ground.columns} length={ground.height}/>
    <Markings avenue={:main} roads={ground.rows} crossed_by={ground.columns} length={ground.width}/>
    <Markings
      avenue={:crossing}
      roads={ground.columns}
      crossed_by={ground.rows}
      length={ground.height}
    />
    for i, lot in @built key i {
      match lot {
        :building(box, roof, windows) => <Building box={box} roof={roof} windows={windows}/>
        :park(box, trees) => <Park box={box} trees={trees}/>
      }
    }
  </svg>
}

view Roads(avenue: Avenue, roads: [Road], length: Int) {
  <g transform={flip(avenue)}>
    for road in roads key road.at {
      <rect class="road" y={road.at - road.half()} width={length} height={2 * road.half()}/>
    }
  </g>
}

// An avenue's lines stop short of each junction, where a side street has a zebra crossing.
view Markings(avenue: Avenue, roads: [Road], crossed_by: [Road], length: Int) {
  for road in roads if road.is_avenue key road.at {
    <g transform="{flip(avenue)} translate(0 {road.at})">
      <path class="median" d="M 0 0 H {length}"/>
      <path class="lanes" d="M 0 -10.5 H {length} M 0 10.5 H {length}"/>
      for other in crossed_by key other.at {
        <rect class="road" x={other.at - avenue_half} y="-19" width={2 * avenue_half} height="38"/>
        if not other.is_avenue {
          <path class="zebra" d="M {other.at - 14} -18 v 37 M {other.at + 14} -18 v 37"/>
        } else {
          <rect class="box" x={other.at - 16} y="-16" width="32" height="32" rx="3"/>
        }
      }
    </g>
  }
}

// A building is seen from a little to the south, so one wall shows below its roof.
view Building(box: Box, roof: Int, windows: [(Int, Bool)]) {
  eaves = box.height - 9

  <g transform="translate({box.x} {box.y})">
    <rect class="wall" width={box.width} height={box.height} rx="1.5"/>
    <rect class="roof roof-{roof}" width={box.width} height={eaves} rx="1.5"/>
    if roof % 2 == 0 {
      <rect class="slope" y={F64(eaves) / 2.0} width={box.width} height={F64(eaves) / 2.0}/>
    } else if eaves > 12 {
      <rect class="slope" x="3" y="3" width={box.width - 6} height={eaves - 6} rx="1"/>
      <rect class="vent" x="6" y="5" width="6" height="4"/>
    }
    for (x, is_lit) in windows key x {
      <rect class="window" class.lit={is_lit} x={x} y={eaves + 2} width="3" height="4"/>
    }
  </g>
}

view Park(box: Box, trees: [Tree]) {
  <rect class="lawn" x={box.x} y={box.y} width={box.width} height={box.height} rx="5"/>
  for i, tree in trees key i {
    <circle class="tree" cx={tree.x} cy={tree.y} r={tree.radius}/>
  }
}
