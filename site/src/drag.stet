// A dial that's being dragged. The board follows it, but nothing is saved until it's let go.
import ./chosen { Choice }
import ./game
import ./rules/board { Board }
import ./turns

// `grabbed_at` is the second on the dial or the chart that the pointer took hold of, and `before`
// is the board as it was then.
data Grip { junction: Int, pointer: Int, grabbed_at: F64?, before: Board }

var grip: Grip? = none

pub live is_under_way = @grip is not none
pub live held = @grip?.junction

// The board as the last finished change left it.
pub fn settled_board() -> Board { @grip?.before else game.board }

// The second is none while the pointer is too near a dial's middle to be pointing anywhere.
pub fn grab(choice: Choice, pointer: Int, second: F64?) {
  if @is_under_way { return }
  chosen.set(choice)
  @grip = Grip { junction: choice.junction, pointer, grabbed_at: second, before: game.board }
}

pub fn move(pointer: Int, second: F64?) {
  now = second else return
  if edit @grip is some(grip) and grip.pointer == pointer {
    grabbed_at = grip.grabbed_at else now
    grip.grabbed_at = grabbed_at
    var turned = grip.before
    turned.turn(grip.junction, (now - grabbed_at).round().to_int_clamped())
    if turned != game.board { game.set_board(turned) }
  }
}

pub fn release(pointer: Int) {
  if @grip?.pointer != pointer { return }
  ended = @grip.take() else return
  turns.add_step(before: ended.before, after: game.board)
}

// A drag that's interrupted puts its dial back.
pub fn cancel() {
  if @grip.take() is some(dropped) { game.set_board(dropped.before) }
}

pub fn lose_pointer(pointer: Int) {
  if @grip?.pointer == pointer { cancel() }
}

// A button that's let go in another window may never be reported.
task cancel_on_blur {
  loop {
    await Window.wait_for(["blur"])
    cancel()
  }
}
