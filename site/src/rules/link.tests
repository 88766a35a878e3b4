import ./samples { Sketch, crossed_home }

const shared = Plan { ..crossed_home, title: "Zoë's <b> & #1, 50%" }

// This was made apart from the code. Players have links like it, so if this test fails, put the
// format back.
const first_format = "town1-WyJab8OrJ3MgPGI-ICYgIzEsIDUwJSIsNTAsW1siT2FrIiwxMCxudWxsLDI4LDAsZmFsc2VdLFsiUGluZSIsMzAsMjAsMjEsMTAsZmFsc2VdLFsiRWxtIiw2NSxudWxsLDMwLDQ1LGZhbHNlXSxbIlF1YXkiLG51bGwsNiwyNSwwLHRydWVdXV0.96abd8f3"

test "a link of the first format still gives its town" {
  expect read(first_format) == shared and write(shared) == first_format
}

test "a link gives back exactly its plan, and has nothing that an address would escape" (
  plan: Plan,
) {
  expect read(write(plan)) == plan
  expect write(plan).bytes.all(byte => byte is 'a'..='z' | 'A'..='Z' | '0'..='9' | '-' | '_' | '.')
}

test "the link of any town that can be built gives that town back, whatever its title" (
  sketch: Sketch,
  title: Text,
) {
  plan = Plan { ..sketch.plan(), title }
  expect read(write(plan)) == plan
}

test "a link that's cut short, or has any character dropped, added or changed, is refused" {
  for at in 0..first_format.size {
    (before, here, after) = (first_format[..at], first_format[at..at + 1], first_format[at + 1..])
    expect read(before) is none and read(before + after) is none
    for other in ["A", "b", "0", "9", "-", "."] {
      expect read(before + here + other + after) is none
      expect other == here or read(before + other + after) is none
    }
  }
}

test "a link with a good checksum is still refused if it holds no plan" {
  for body in [
    "",
    "null",
    `["T",50]`,
    `["T",50.5,[]]`,
    `["T",1e99,[]]`,
    `["T",50,[["A",null,null,9,0,false]]]`,
    "[".repeat(5000),
  ] {
    expect read("town1-{codec.base64_url(body)}.{crc.crc32(0, body).hex(8)}") is none
  }
}
