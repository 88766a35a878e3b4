import ./complaints { describe }
import ./samples { Sketch, crossed_home, home, market }

fn said(draft: Draft) -> List<Text> { draft.problems().map(problem => describe(draft, problem)) }

test "the starter is fit to save" { expect Draft.of(starter).ruling() is :fit(_) }

test "a draft of a town gives that town back" (sketch: Sketch) {
  expect Draft.of(sketch.plan()).plan() == sketch.plan()
}

test "only a whole number is taken for one" {
  var draft = Draft.of(home)
  for text in ["", " ", "27.5", "27,5", "2e1", "27 s", "2 7", "0x1b", "-27", "9".repeat(40)] {
    draft.entries[0].start = text
    expect said(draft) == ["Oak's dial must be a whole number from 0 to 49."]
  }

  draft.entries[0].start = " 027 "
  expect draft.plan().rows[0].start == 27
}

test "a junction with no name is told by where it's listed" {
  var draft = Draft.of(crossed_home)
  draft.entries[3].name = ""
  expect said(draft)
    == ["Cross Avenue's junction 1 needs a name of 1 to 8 characters, and not only spaces."]
}

test "a junction that's added keeps the limits while there's room for it" {
  var draft = Draft.of(home)
  _ = draft.add(:main)
  draft.add_crossing()
  _ = draft.add(:crossing)
  expect said(draft).is_empty() and draft.plan().rows.size == 6

  draft = Draft.of(market)
  _ = draft.add(:main)
  expect said(draft) == [
    "Grand Avenue needs 2 to 7 junctions, and has 8.",
    "New 1's place from the west must be a whole number from 8 to 73.",
  ]
}

test "no other junction is shared in place of one that's removed" {
  var draft = Draft.of(crossed_home)
  draft.remove(1)
  _ = draft.add(:main)
  sharing = "Cross Avenue must share exactly one junction with Grand Avenue."
  expect said(draft) == ["Cross Avenue needs 2 to 4 junctions, and has 1.", sharing]
  draft.remove(3)
  expect said(draft) == ["Cross Avenue needs 2 to 4 junctions, and has 0.", sharing]
  expect draft.ruling() == :breaks_limits
}

test "removing Cross Avenue keeps the shared junction on Grand Avenue" {
  var draft = Draft.of(crossed_home)
  draft.remove_crossing()
  draft.entries[1].green = "26"
  expect draft.plan() == home and said(draft).is_empty()
}

test "any draft at all gets a ruling, and a sentence for each problem" (draft: Draft) {
  expect (draft.ruling() == :breaks_limits) == not said(draft).is_empty()
}
