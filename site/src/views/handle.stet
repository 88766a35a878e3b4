// The part of a dial or a chart that can be dragged to turn a junction's light.
import math { tau }
import ../chosen { Choice }
import ../drag
import ../game
import ../rules/plot { cycles_shown }
import ../rules/town { Avenue }
import ./focus

pub type Motion = round | sliding

pub view Handle(choice: Choice, motion: Motion, children: view(), ...div) {
  <div
    class.held={drag.held == choice.junction}
    class.chosen={chosen.dial.junction == choice.junction}
    class.locked={game.town.junctions[choice.junction].is_locked}
    class="handle {motion.name} along-{choice.avenue.name}"
    on.pointerdown={
      if event.button == 0 {
        drag.grab(choice, event.id, second_under(event, choice.avenue, motion))
      }
    }
    on.pointermove={drag.move(event.id, second_under(event, choice.avenue, motion))}
    on.pointerup={
      drag.release(event.id)

      // The arrow keys can then finish what the drag began. The dial may be out of sight while its
      // stripes are dragged, and the page mustn't jump to it.
      if not event.touch { focus.give_in_place(chosen.dial) }
    }
    on.pointercancel={drag.lose_pointer(event.id)}
    on.lostpointercapture={drag.lose_pointer(event.id)}
    ...
  >
    children()
  </div>
}

fn second_under(pointer: PointerEvent, avenue: Avenue, motion: Motion) -> F64? {
  (x, y) = (pointer.x / pointer.width, pointer.y / pointer.height)
  cycle = F64(game.town.cycle)
  match motion {
    :sliding => (if avenue == :main { y } else { x }) * cycle * F64(cycles_shown)
    :round if (x - 0.5).hypot(y - 0.5) < 0.12 => none
    :round => (x - 0.5).atan2(0.5 - y) / tau * cycle
  }
}
