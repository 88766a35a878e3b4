// The map that's being played.
import storage
import ./rules/goals { Goals }
import ./rules/maps
import ./rules/progress { Progress }

// A dial that's being dragged. `grabbed_at` is the second on the dial or the chart that the
// pointer took hold of, and `turned` is how far the drag has turned the dial so far.
data Grip { junction: Int, pointer: Int, grabbed_at: F64?, turned: Int = 0 }

live saved = storage.slot("green-all-the-way", Progress {})
pub live progress = @saved.value

pub var number = @progress.map_to_resume()
pub var town = @progress.town(@number)
var grip: Grip? = none

pub live map = maps.all[@number - 1]
pub live targets = Goals.of(@map.town)
pub live score = @town.narrowest()
pub live stars = @targets.stars_for(@score)
pub live held = @grip?.junction

pub fn open(wanted: Int) {
  if wanted == @number { return }
  @grip = none
  @number = wanted
  @town = @progress.town(wanted)
  @saved.change(it => it.last_map = wanted)
}

fn save() {
  (current, starts, won) = (@number, @town.starts(), @stars)
  @saved.change(it => it.record(current, starts, won))
}

pub fn turn(junction: Int, seconds: Int) {
  if @grip is not none { return }
  @town.turn(junction, seconds)
  save()
}

// The second is none while the pointer is too near a dial's middle to be pointing anywhere.
pub fn grab(junction: Int, pointer: Int, second: F64?) {
  if @grip is none { @grip = Grip { junction, pointer, grabbed_at: second } }
}

pub fn drag(pointer: Int, second: F64?) {
  now = second else return
  if edit @grip is some(grip) and grip.pointer == pointer {
    grabbed_at = grip.grabbed_at else now
    turned = (now - grabbed_at).round().to_int_clamped()
    @town.turn(grip.junction, turned - grip.turned)
    grip = Grip { ..grip, grabbed_at, turned }
  }
}

pub fn release(pointer: Int) {
  if @grip?.pointer != pointer { return }
  @grip = none
  save()
}

// A drag that's interrupted puts its dial back.
pub fn cancel_drag() {
  dropped = @grip.take() else return
  @town.turn(dropped.junction, -dropped.turned)
}

pub fn lose_pointer(pointer: Int) {
  if @grip?.pointer == pointer { cancel_drag() }
}

// A button that's let go in another window may never be reported.
task cancel_on_blur {
  loop {
    await Window.wait_for(["blur"])
    cancel_drag()
  }
}
