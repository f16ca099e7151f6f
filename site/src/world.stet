// The world: a run of a routine, the paint that it stirs, and the pace at which that's shown.
import ./gallery
import ./grid { Place }
import ./ring_layout
import ./routines { Turntable }
import ./runs { Run }
import ./twists { Twist }

const pause_on_fresh_paint = 1.5

// The tray already has this stir's result. `progress` runs from 0.0 to 1.0 while it's shown.
pub data Motion { turntable: Turntable, progress: F64 = 0.0 }

// `paint` has each cell's packed paint, listed by the cell's home. `arrangement` counts the changes
// to the tray's cells, so that a picture can tell when it's out of date.
pub type World {
  pub readonly run: Run,
  pub readonly paint: List<u32>,
  pub readonly motion: Motion? = none,
  pub readonly arrangement: Int = 0,
  rest_seconds: F64 = pause_on_fresh_paint,
}

pub fn World.new() -> World {
  piece = gallery.pieces[0]
  World { run: Run(ring_layout.even_rings(), piece.routine), paint: piece.pour.paint() }
}

pub fn World.twist(self) -> Twist {
  motion = @motion else return twists.at_rest
  Twist.of(motion.turntable.stir, F32(motion.progress))
}

// The tray's cells as they were when the current motion began.
pub fn World.cells_before_motion(self) -> List<Place> {
  motion = @motion else return @run.tray.cells
  @run.tray.rings.rearranged(motion.turntable.stir.opposite(), @run.tray.cells)
}

pub fn World.step(edit self, seconds: F64) {
  if edit @motion is some(motion) {
    motion.progress += seconds / seconds_for(motion.turntable)
    if motion.progress < 1.0 { return }
  }

  @rest_seconds = max(@rest_seconds - seconds, 0.0)
  if @rest_seconds > 0.0 { return }
  @motion = @run.advance().map(turntable => Motion { turntable })
  @arrangement += 1
}

fn seconds_for(turntable: Turntable) -> F64 { 0.6 + F64(turntable.stir.degrees) / 200.0 }
