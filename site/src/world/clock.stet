// The passing of time: when the next stir is made or taken back, and how far it has been shown.
part of world

const seconds_on_fresh_paint = 1.5
const seconds_before_ebb = 3.0

// After this much twisting the threads are as fine as they can get, so a world that loops turns
// back. It also waits for enough repeats to show the islands.
const degrees_before_ebb = 3900
const repeats_before_ebb = 6

// Unstirring and ebbing both go back to the pour. An ebb is the world's own idea, and it starts
// stirring again when it gets there.
pub type Flow = stirring | paused | unstirring | ebbing

pub table Pace | label: Str | rate: F64 {
  slow         | "Slow"     | 0.4
  steady       | "Steady"   | 1.0
  brisk        | "Brisk"    | 3.0
}

// The tray already has this stir's result. `progress` runs from 0.0 to 1.0 while it's shown.
pub data Motion { move: Move, seconds: F64, progress: F64 = 0.0 }

pub fn World.twist(self) -> Twist {
  motion = @motion else return twists.at_rest
  Twist.of(motion.move.stir, F32(motion.progress))
}

// The tray's cells as they were when the current motion began.
pub fn World.cells_before_motion(self) -> List<Place> {
  motion = @motion else return @run.tray.cells
  @run.tray.rings.rearranged(motion.move.stir.opposite(), @run.tray.cells)
}

// Puts off the next ebb.
pub fn World.notice_person(edit self) { @degrees_untouched = 0 }

// A stir that's under way always finishes first.
pub fn World.set_flow(edit self, flow: Flow) {
  (@flow, @chosen, @rest_seconds, @degrees_untouched) = (flow, none, 0.0, 0)
}

// Returns true if an ebb has just brought the paint back to how it was poured.
pub fn World.step(edit self, seconds: F64) -> ignorable Bool {
  claim if result or @flow == :ebbing { @loops }

  // With no turntables, nothing would stir the paint again after an ebb.
  if @flow == :ebbing and (not @loops or @run.routine.is_empty()) { @flow = :stirring }
  @shelf.step(seconds)
  @drip(seconds)
  if edit @motion is some(motion) {
    // Working out a stir can hold up a frame, and the paint mustn't jump to make up for that.
    shown = if motion.progress == 0.0 { min(seconds, 0.02) } else { seconds }
    motion.progress += shown * @pace.rate / motion.seconds
    if motion.progress < 1.0 { return false }
    (@motion, @repeats) = (none, @run.repeats())
  }

  @rest_seconds = max(@rest_seconds - seconds, 0.0)
  if @rest_seconds > 0.0 or @flow == :paused or @chosen is not none { return false }
  if @flow == :stirring {
    @go_forward()
    return false
  }

  @go_back()
}

fn World.go_forward(edit self) {
  proved require @chosen is none

  if @loops and @is_spent() and @run.is_between_repeats() {
    (@flow, @rest_seconds) = (:ebbing, seconds_before_ebb)
  } else if @run.advance() is some(move) {
    @degrees_untouched += move.stir.degrees
    @show(move, 1.0)
  }
}

fn World.is_spent(self) -> Bool {
  one_repeat = @run.routine.sum(turntable => turntable.stir.degrees)
  @degrees_untouched >= max(degrees_before_ebb, repeats_before_ebb * one_repeat)
}

fn World.go_back(edit self) -> Bool {
  proved require @chosen is none

  if @run.retreat() is some(move) {
    // It hurries through the fine threads, and slows down as the pattern comes back.
    @show(move, min(1.2 + F64(@run.tray.history.size) * 0.15, 4.0))
    return false
  }

  was_ebbing = @flow == :ebbing
  @set_flow(if was_ebbing { :stirring } else { :paused })
  @rest_seconds = seconds_before_ebb
  was_ebbing
}

fn World.show(edit self, move: Move, haste: F64) {
  @motion = Motion { move, seconds: (0.6 + F64(move.stir.degrees) / 200.0) / haste }
  @arrangement += 1
}
