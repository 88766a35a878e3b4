// The part of a dial or a chart that can be dragged to turn a junction's light.
import browser
import math { tau }
import ../game { Choice }
import ../rules/plot { cycles_shown }
import ../rules/town { Avenue }

pub type Motion = round | sliding

pub view Handle(choice: Choice, motion: Motion, children: view(), ...div) {
  <div
    class.held={game.held == choice.junction}
    class.chosen={game.chosen.junction == choice.junction}
    class.locked={game.town.junctions[choice.junction].is_locked}
    class="handle {motion.name} along-{choice.avenue.name}"
    on.pointerdown={
      if event.button == 0 {
        game.grab(choice, event.id, second_under(event, choice.avenue, motion))
      }
    }
    on.pointermove={game.drag(event.id, second_under(event, choice.avenue, motion))}
    on.pointerup={
      game.release(event.id)

      // The arrow keys can then finish what the drag began.
      if not event.touch { focus_in_place(game.chosen) }
    }
    on.pointercancel={game.lose_pointer(event.id)}
    on.lostpointercapture={game.lose_pointer(event.id)}
    ...
  >
    children()
  </div>
}

pub fn dial_id(choice: Choice) -> HtmlName { "dial-{choice.avenue.name}-{choice.junction}" }

// A dial may be out of sight while its stripes are dragged, and `Window.focus` would scroll to it.
fn focus_in_place(choice: Choice) {
  dial = document.get_element_by_id(dial_id(choice)) else panic("every junction has a dial")
  dial.focus(prevent_scroll: true)
}

fn second_under(pointer: PointerEvent, avenue: Avenue, motion: Motion) -> F64? {
  (x, y) = (pointer.x / pointer.width, pointer.y / pointer.height)
  cycle = F64(game.town.cycle)
  match motion {
    :sliding => (if avenue == :main { y } else { x }) * cycle * F64(cycles_shown)
    :round if (x - 0.5).hypot(y - 0.5) < 0.12 => none
    :round => (x - 0.5).atan2(0.5 - y) / tau * cycle
  }
}
