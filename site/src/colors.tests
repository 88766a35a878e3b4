// Whether red looks red and green looks green, going by the pixels of a screenshot.
import math { tau }
import test_tabs { BoundingBox, css, open_blank_tab, open_tab, wait }
import ./helpers/play { dial, set_dial }

port Screenshots {
  // Reads what `tab.screenshot(name)` saved, and returns its width and height.
  open(name: Str) -> (Int, Int)

  // The red, green and blue of one of its pixels.
  pixel(x: Int, y: Int) -> (u8, u8, u8)
}

type Look = red | green | neither

// This goes by the hue, so that any shade will do unless it's nearly gray.
fn look_of(red: Int, green: Int, blue: Int) -> Look {
  if max(red, max(green, blue)) - min(red, min(green, blue)) < 30 { return :neither }
  hue = (3.0.sqrt() * F64(green - blue)).atan2(F64(2 * red - green - blue)) / tau * 360.0
  if -30.0 <= hue <= 20.0 { :red } else if 75.0 <= hue <= 172.0 { :green } else { :neither }
}

test look_of {
  255, 0, 0     => :red
  110, 34, 54   => :red
  255, 99, 71   => :red
  0, 128, 0     => :green
  154, 205, 50  => :green
  17, 104, 71   => :green
  180, 255, 200 => :green
  255, 176, 46  => :neither
  255, 255, 0   => :neither
  0, 255, 255   => :neither
  63, 167, 255  => :neither
  255, 0, 255   => :neither
  120, 135, 120 => :neither
  0, 0, 0       => :neither
}

// A point of the screenshot, given as fractions of the way across and down a box.
fn pixel_at(box: BoundingBox, across: F64, down: F64) -> (u8, u8, u8) {
  (x, y) = (box.x + across * box.width, box.y + down * box.height)
  Screenshots.pixel(x.floor().to_int_clamped(), y.floor().to_int_clamped())
}

fn look_at(box: BoundingBox, across: F64, down: F64) -> Look {
  (red, green, blue) = pixel_at(box, across, down)
  look_of(red, green, blue)
}

test "a light's colors look right on the street, on its dial and in its stripes"
    with test_tabs, Screenshots = process("../drivers/screenshots.mjs") {
  // With reduced motion, the town starts paused at second 0.
  tab = open_blank_tab()
  tab.set_reduced_motion(true)
  tab.visit("/")
  tab.screenshot("colors")
  expect Screenshots.open("colors") == (1280, 800)

  // Mill is red, and Baker and Chapel are green.
  eastbound = tab.bounding_boxes(css(".stream.east .lamp"))
  westbound = tab.bounding_boxes(css(".stream.west .lamp"))
  expect eastbound.map(lamp => look_at(lamp, 0.5, 0.5)) == [:red, :green, :green]
  expect westbound.map(lamp => look_at(lamp, 0.5, 0.5)) == [:green, :green, :red]

  // A dial's number is in its very middle, so this looks just below that.
  dials = tab.bounding_boxes(css(".dial"))
  expect dials.map(dial => look_at(dial, 0.5, 0.64)) == [:red, :green, :green]

  // A ring goes once round in 40 seconds, from the top, and the stripes show two cycles.
  stripes = tab.bounding_box(css(".column[data-junction=Mill]"))
  for (second, look) in [(15.0, Look.green), (35.0, :red)] {
    angle = tau * second / 40.0
    expect look_at(dials[0], 0.5 + 0.34 * angle.sin(), 0.5 - 0.34 * angle.cos()) == look
    expect look_at(stripes, 0.5, second / 80.0) == look

    // Only red is thick enough to reach this far from its middle, on the dial as in the stripes.
    aside = if look == :red { Look.red } else { :neither }
    expect look_at(dials[0], 0.5 + 0.385 * angle.sin(), 0.5 - 0.385 * angle.cos()) == aside
    expect look_at(stripes, 0.585, second / 80.0) == aside
  }
}

fn brightness(pixel: (u8, u8, u8)) -> Int { Int(pixel.0) + Int(pixel.1) + Int(pixel.2) }

test "a dot has the color of its direction's meter, and a dark rim against its ribbon"
    with test_tabs, Screenshots = process("../drivers/screenshots.mjs") {
  tab = open_tab("/")
  set_dial(tab, "Baker", 8)
  wait(2s)
  tab.click("Pause")

  // The chosen dial's column tints what's under it, so this is one that those dots aren't near.
  tab.focus(dial("Chapel"))
  tab.screenshot("dots")
  expect Screenshots.open("dots") == (1280, 800)

  colors = ["east", "west"].map(heading => {
    color = pixel_at(tab.bounding_box(css(".meter.{heading} .fill")), 0.3, 0.5)
    dot = tab.bounding_box(css(":nth-child(1 of .dot.{heading})"))
    expect pixel_at(dot, 0.5, 0.5) == color
    expect 3 * brightness(pixel_at(dot, 0.5, 0.0)) < brightness(color)
    color
  })

  expect colors[0] != colors[1]
}
