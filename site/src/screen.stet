// Whether the page is laid out in one column. The styles use the same width.
const narrow = "(max-width: 999px)"

pub var is_narrow = Window.matches_media(narrow)

task follow_window {
  loop {
    await Window.wait_for(["resize"])
    @is_narrow = Window.matches_media(narrow)
  }
}
