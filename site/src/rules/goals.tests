import ./light { Light }
import ./town { Junction }

test "a town that can't be unblocked gives no stars for being blocked" {
  light = Light { cycle: 40, green: 5, start: 0 }
  town = Town(40, [0, 10].map(at => Junction { name: "", site: :on_main(at), light }))
  expect solver.best_width(town) == 0 and Goals.of(town).stars_for(0) == 0
}
