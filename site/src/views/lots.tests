import ../rules/maps

fn touches(from: Int, size: Int, road: Road) -> Bool {
  from < road.at + road.half() and road.at - road.half() < from + size
}

test "nothing is built on a road" (seed: Int) {
  for map in maps.all {
    ground = Ground.of(map.town)
    lots = lay_out(ground, seed)
    expect lots.size > 10
    for lot in lots {
      box = match lot {
        :building(box, _, _) | :park(box, _) => box
      }

      expect not ground.columns.any(road => touches(box.x, box.width, road))
      expect not ground.rows.any(road => touches(box.y, box.height, road))
    }
  }
}
