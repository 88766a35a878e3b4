// The map that's being played.
import ./rules/goals { Goals }
import ./rules/maps

// A dial that's being dragged. `grabbed_at` is the second on the dial or the chart that the
// pointer took hold of, and `turned` is how far the drag has turned the dial so far.
data Grip { junction: Int, pointer: Int, grabbed_at: F64?, turned: Int = 0 }

pub var number = 1
pub var town = maps.all[0].town
var grip: Grip? = none

pub live map = maps.all[@number - 1]
pub live targets = Goals.of(@map.town)
pub live score = @town.narrowest()
pub live held = @grip?.junction

pub fn turn(junction: Int, seconds: Int) {
  if @grip is none { @town.turn(junction, seconds) }
}

// The second is none while the pointer is too near a dial's middle to be pointing anywhere.
pub fn grab(junction: Int, pointer: Int, second: F64?) {
  if @grip is none { @grip = Grip { junction, pointer, grabbed_at: second } }
}

pub fn drag(pointer: Int, second: F64?) {
  now = second else return
  if edit @grip is some(grip) and grip.pointer == pointer {
    grabbed_at = grip.grabbed_at else now
    turned = (now - grabbed_at).round().to_int_clamped()
    @town.turn(grip.junction, turned - grip.turned)
    grip = Grip { ..grip, grabbed_at, turned }
  }
}

pub fn release(pointer: Int) {
  if @grip?.pointer == pointer { @grip = none }
}

// A drag that's interrupted puts its dial back.
pub fn cancel_drag() {
  dropped = @grip.take() else return
  @town.turn(dropped.junction, -dropped.turned)
}

pub fn lose_pointer(pointer: Int) {
  if @grip?.pointer == pointer { cancel_drag() }
}

// A button that's let go in another window may never be reported.
task cancel_on_blur {
  loop {
    await Window.wait_for(["blur"])
    cancel_drag()
  }
}
