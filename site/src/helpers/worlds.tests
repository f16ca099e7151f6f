// Worlds that several files' tests start from, and what they do with them.
import random
import shading { vec2 }
import ../grid { Place }
import ../islands { without_wait }
import ../placing
import ../routines { Label }
import ../stirs { Stir }
import ../world { World }
import ./pieces { archipelago, holm, skerry }
import ./stirring { pause_at, world_at }

// The sample is a marbling with something of everything. It's Archipelago, with Skerry kept and
// Holm broken at the end of repeat 4, and a stroke of ink at the end of repeat 6, where it's
// paused. The Break's turntable is D. `pages.make_sample` makes the same one on the page.
pub fn sample_world() -> World {
  var world = world_at(archipelago, :repeats(4))
  world.keep(skerry)
  add(edit world, world.break(holm) else panic("Holm wasn't broken"))
  pause_at(edit world, :repeats(6))
  world.touch(vec2(28.5, 448.5))
  world.drag(vec2(48.5, 488.5))
  world.let_go()
  world
}

// Archipelago, stirred to the end of repeat 14 and unstirred to the end of repeat 4.
pub fn worn_world() -> World {
  var world = world_at(archipelago, :repeats(14))
  pause_at(edit world, :stirs(12))
  world
}

pub fn is_as_poured(world: World) -> Bool {
  world.run.tray.cells == List.filled_by(grid.cell_count, place => Place(place))
}

pub fn area_of(world: World, name: Str) -> Int? {
  world.run.islands.first_where(island => island.name() == name)?.shore.area()
}

pub fn add(edit world: World, stir: Stir) {
  world.compose(routines.with_stir(world.run.routine, stir) else panic("the routine is full"))
}

// Removes a turntable, and expects that to end the red islands' waits and change nothing else.
pub fn remove(edit world: World, label: Label) {
  before = copy world
  world.compose(world.run.routine.filter(turntable => turntable.label != label))
  expect world.run.routine.size == before.run.routine.size - 1
  expect world.run.tray == before.run.tray and world.paint == before.paint
  expect world.run.islands == before.run.islands.map(without_wait)
  expect world.flow == before.flow and world.twist() == before.twist() and world.chosen is none
}

// This person deals only in islands that are there, and seldom starts again, so that the paint has
// a long history of Breaks, added and removed turntables, and unstirs.
pub fn meddle(edit world: World, edit rng: random.Rng) {
  ids = world.run.islands.map(island => island.id)
  id = ids.get(rng.below(max(ids.size, 1))) else 0
  at = vec2(F32(rng.below(900)), F32(rng.below(900)))
  var added: Stir? = none
  match rng.below(24) {
    0 | 1 => {
      world.keep(id)
      if world.shelf.next_to_go() is some(stand) { world.replace_ornament(stand) }
    }
    2 => added = world.break(id) else world.break_anyway()
    3 => added = placing.moved(Stir { center: grid.middle, radius: 150, degrees: 45 }, at)
    4 => {
      world.touch(at)
      world.let_go()
    }
    5 => {
      world.set_flow(:unstirring)
      for _ in 0..8 { world.step(5.0) }
    }
    6 => if world.run.routine.size > 3 {
      remove(edit world, world.run.routine[rng.below(world.run.routine.size)].label)
    }
    else => for _ in 0..2 { world.step(5.0) }
  }

  if added is some(stir) and world.run.routine.size < 6 { add(edit world, stir) }

  world.set_flow(:stirring)
}
