// Stirs a run or a world up to a given point.
import ../gallery { Piece }
import ../ring_layout
import ../runs { Run }
import ../world { World }

// When the paint has just so many stirs in it, when so many repeats are over, or when it has
// islands.
pub type Point = stirs(Int) | repeats(Int) | islands

fn has_reached(run: Run, point: Point) -> Bool {
  match point {
    :stirs(count) => run.tray.history.size == count
    :repeats(count) => run.repeats() >= count
    :islands => not run.islands.is_empty()
  }
}

// ## A run, which has no clock

pub fn run_of(piece: Piece) -> Run { Run(ring_layout.even_rings(), piece.routine) }

pub fn advance_to(edit run: Run, point: Point) {
  while not has_reached(run, point) { _ = run.advance() }
}

pub fn run_at(piece: Piece, point: Point) -> Run {
  var run = run_of(piece)
  advance_to(edit run, point)
  run
}

// ## A world

pub fn world_of(piece: Piece) -> World { World(piece.routine, piece.pour) }

// Lets time pass until the stir that reaches the point is just beginning to be shown. It gives the
// letters of the turntables that twisted, with `?` for one that has been removed.
pub fn play_to(edit world: World, point: Point) -> ignorable Text {
  var letters = ""
  while not has_reached(world.run, point) {
    arrangement = world.arrangement
    world.step(5.0)
    if world.arrangement != arrangement { letters.add(world.motion?.move.label?.letter else "?") }
  }

  letters
}

// Stirs or unstirs to the point, pauses, and comes to rest. It gives the letters too.
pub fn pause_at(edit world: World, point: Point) -> ignorable Text {
  is_past = point is :stirs(count) and count < world.run.tray.history.size
  world.set_flow(if is_past { :unstirring } else { :stirring })
  letters = play_to(edit world, point)
  world.set_flow(:paused)
  while world.motion is not none { world.step(5.0) }
  if point is :repeats(count) { expect world.repeats == count }
  letters
}

// A world that's paused at the point, and that never unstirs by itself.
pub fn world_at(piece: Piece, point: Point) -> World {
  var world = world_of(piece)
  world.loops = false
  pause_at(edit world, point)
  world
}
