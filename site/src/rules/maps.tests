import codec
import sha256
import ./goals { Goals }
import ./solver

test "every map starts unsolved" {
  expect all.map(map => map.town.narrowest()) == List.filled(all.size, 0)
}

// These were worked out apart from the solver, from how far the two directions are out of step at
// each light.
test "the third star asks for the best that each map allows" {
  bests = all.map(map => Goals.of(map.town).best())
  expect bests == [18, 14, 15, 16, 13, 14, 15, 14, 13, 12]
}

test "every star of every map can be won" {
  for map in all {
    goals = Goals.of(map.town)
    for index, width in goals.widths {
      var town = map.town
      for turn in solver.fewest_turns(town, width) else [] {
        town.turn(turn.junction, turn.seconds)
      }

      expect goals.stars_for(town.narrowest()) > index
    }
  }
}

test "a star is won at its width, and not a second before" {
  goals = Goals.of(all[0].town)
  expect [0, 1, 11, 12, 17, 18].map(score => goals.stars_for(score)) == [0, 1, 1, 2, 2, 3]
  expect goals.next_after(1) == 12 and goals.next_after(18) is none
}

test "the later maps have a crossing avenue, which shares exactly one dial" {
  shared = all.map(map => map.town.junctions.count(junction => junction.is_shared()))
  expect shared == [0, 0, 0, 0, 0, 0, 1, 1, 1, 1]
}

// All that saved dials and stars depend on. "Tram 9 38+27 locked" is 9 seconds along, and is green
// from second 38 for 27 seconds. A place after a slash is on the crossing avenue.
fn layout(number: Int) -> Text {
  town = numbered(number).town
  junctions = town.junctions.map(junction => {
    place = match junction.site {
      :on_main(at) => "{at}"
      :on_crossing(at) => "/{at}"
      :on_both(main, crossing) => "{main}/{crossing}"
    }

    lock = if junction.is_locked { " locked" } else { "" }
    "{junction.name} {place} {junction.light.start}+{junction.light.green}{lock}"
  })

  "{town.cycle} s: {junctions.join(", ")}"
}

// Players have dials and stars saved under these numbers, so a map that's been published must
// never change. If one of these two tests fails, put the map or the generator back.
test layout {
  1      => "40 s: Mill 14 5+24, Baker 49 25+23, Chapel 68 21+24"
  2      => "40 s: Orchard 14 23+21, Well 47 16+21, Forge 67 24+21"
  3      => "44 s: Corn 12 13+23, Fish 35 17+23, Honey 54 5+26, Salt 70 15+25"
  4      => "50 s: Tram 9 38+27 locked, Linden 32 33+27, Museum 48 35+27, Park 72 2+30"
  5      => "48 s: Quay 9 14+23, Rope 26 12+27, Anchor 41 30+30, Tar 57 0+23, Gull 72 11+30"
  6      => "56 s: Ash 9 51+28, Birch 20 45+27, Cedar 37 13+34, Elm 52 22+33, Fir 63 29+29, Hazel 73 31+34"
  7      => "56 s: Castle 15 20+32, Square 47/18 8+23, Bridge 66 30+26, Hill /7 12+29, Dock /35 46+30"
  8      => "60 s: Coach 9 12+34, Clock 37/18 5+26, Post 56 20+33, Hotel 72 44+27, Signal /8 15+25, Station /34 28+32 locked"
  9      => "54 s: School 10 10+27 locked, Library 26 30+31, Court 45/18 16+23, Garden 72 40+25, Abbey /8 48+25, Ferry /35 39+28 locked"
  10     => "60 s: Opera 9 25+34, Bank 19 0+31 locked, Arcade 31 8+29, Guild 43 47+33, Circus 63/26 36+27, Gate 73 20+31, Zoo /4 8+29 locked, Canal /16 55+32, Wharf /36 14+32"
  11     => "56 s: Otter 10 52+28, Rook 37 37+28, Wren 47 38+31, Barley 58 48+25, Sage 72 27+29"
  12     => "56 s: Ivy 9 19+33, Reed 31/17 15+24, Copper 52 30+29, Otter 63 41+34, Willow 73 14+34, Dove /7 4+25, Thorn /34 1+31"
  13     => "48 s: Pear 10 31+23, Maple 20 39+28, Barley 35 6+23, Otter 47 32+26, Thorn 58 45+28, Ivy 73 14+26"
  14     => "58 s: Thorn 9 43+26, Willow 25/23 42+25, Flint 60 25+32, Poppy 72 34+33, Barley /7 49+35, Otter /35 38+30"
  999998 => "60 s: Clover 8 32+29, Lark 20 10+30, Willow 32/16 28+26, Reed 73 22+29, Flint /5 56+31, Moss /35 21+30"
  999999 => "48 s: Thorn 10 42+25, Heron 21 9+26, Sage 33 35+22, Pear 47 19+24, Wren 58 14+23, Otter 73 6+21"
}

test "the first 200 made-up maps are the ones that were published" {
  set_time_limit(120s)
  layouts = List.filled_by(200, n => layout(11 + n)).join("\n")
  expect codec.hex(sha256.sha256(layouts))
    == "fcdcd7f100848c526496a8c57958660f7a675e0af7ac638c89ed3d316f4e5265"
}
