// Fills the blocks between a town's roads with buildings and parks.
import random { Rng }
import ./ground { Ground, Road }

const pavement = 7
const alley = 4
const largest_lot = 62
const smallest_lot = 14

pub data Box { x: Int, y: Int, width: Int, height: Int }

pub data Tree { x: Int, y: Int, radius: Int }

// Each window is given by its distance from the building's left edge, and whether it's lit.
pub type Lot =
  | building(box: Box, roof: Int, windows: List<(Int, Bool)>)
  | park(box: Box, trees: List<Tree>)

// The same seed always gives the same town.
pub fn lay_out(ground: Ground, seed: Int) -> List<Lot> {
  var rng = random.new(seed), lots = List<Lot>()
  for (x, width) in gaps_between(ground.columns, ground.width) {
    for (y, height) in gaps_between(ground.rows, ground.height) {
      divide(Box { x, y, width, height }, edit rng, edit lots)
    }
  }

  lots
}

// Where each block starts, and its size. The outer ones run on past the edge of the picture.
fn gaps_between(roads: [Road], length: Int) -> List<(Int, Int)> {
  var gaps = List<(Int, Int)>(), from = -10
  for road in roads {
    gaps.push((from, road.at - road.half() - pavement - from))
    from = road.at + road.half() + pavement
  }

  gaps + [(from, length + 10 - from)]
}

fn divide(box: Box, edit rng: Rng, edit lots: List<Lot>) {
  if min(box.width, box.height) < smallest_lot { return }
  longest = max(box.width, box.height)
  if longest <= largest_lot {
    lots.push(if rng.chance(0.22) { park(box, edit rng) } else { building(box, edit rng) })
    return
  }

  cut = longest * rng.between(38, 58) / 100
  rest = longest - cut - alley
  if box.width == longest {
    divide(Box { ..box, width: cut }, edit rng, edit lots)
    divide(Box { ..box, x: box.x + cut + alley, width: rest }, edit rng, edit lots)
  } else {
    divide(Box { ..box, height: cut }, edit rng, edit lots)
    divide(Box { ..box, y: box.y + cut + alley, height: rest }, edit rng, edit lots)
  }
}

fn building(box: Box, edit rng: Rng) -> Lot {
  var windows = List<(Int, Bool)>()
  for x in 3 + (box.width - 2) % 7 / 2..box.width - 5 by 7 { windows.push((x, rng.chance(0.45))) }

  :building(box, rng.below(4), windows)
}

fn park(box: Box, edit rng: Rng) -> Lot {
  var trees = List<Tree>()
  for _ in 0..=box.width * box.height / 330 {
    x = box.x + rng.between(6, box.width - 6)
    trees.push(Tree { x, y: box.y + rng.between(6, box.height - 6), radius: rng.between(4, 7) })
  }

  :park(box, trees)
}
