// Moving the focus to a dial. `Window.focus` won't do, since it chooses for itself when to scroll.
import browser
import ../chosen { Choice }

pub fn dial_id(choice: Choice) -> HtmlName { "dial-{choice.avenue.name}-{choice.junction}" }

fn dial_for(choice: Choice) -> Element {
  document.get_element_by_id(dial_id(choice)) else panic("every junction has a dial")
}

pub fn give_in_place(choice: Choice) { dial_for(choice).focus(prevent_scroll: true) }

// Gives a dial the focus, and scrolls to it unless it's already in full view.
pub action go_to(choice: Choice) {
  restart if running

  give_in_place(choice)
  dial = dial_for(choice)

  // New words in the controls may make them taller.
  await next_draw()
  if not is_in_full_view(dial.get_bounding_client_rect()) { dial.scroll_into_view(block: :nearest) }
}

// In one column, the meters and the controls may lie over the boards (panel.css).
fn is_in_full_view(box: DOMRect) -> Bool {
  for cover in document.query_selector_all(".meters, .controls") {
    if overlap(cover.get_bounding_client_rect(), box) { return false }
  }

  box.top >= 0.0 and box.bottom <= F64(Window.size().1)
}

fn overlap(a: DOMRect, b: DOMRect) -> Bool {
  a.left < b.right and b.left < a.right and a.top < b.bottom and b.top < a.bottom
}
