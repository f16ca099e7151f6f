// What makes a step for Undo. A step records the marbling from just before it, and only this file
// can record one. There are two kinds.
//
// - A change to the routine or the pour begins in the studio, and the world follows it.
// - A stroke of ink, a Break or opening an entry begins in the world, and the studio follows that.
import shading { Vec2 }
import extra/undo
import ../marblings { Marbling }
import ../pours { Pour }
import ../routines { Routine }
import ../stirs { Stir }
import ../world { World }
import ./studio

// Each step holds a whole tray's cells, which come to about 3 MB.
const most_steps = 50

pub type History { marblings: undo.History<Marbling> }

pub fn History.new() -> History {
  History { marblings: undo.History<Marbling>.new(max_steps: most_steps) }
}

// ## Steps that begin in the studio

// The routine and the pour from just before each step that the world has yet to follow.
var unfollowed = List<(Routine, Pour)>()

// Whether the latest step is a drag that's still under way.
var is_dragging = false

// The studio calls this just before it changes the routine or the pour.
pub fn begin() {
  @unfollowed.push((studio.routine, studio.pour))
  end_drag_and_tour()
}

// Or this, for a change that may be one of many. A whole drag is one step, until it's ended, and so
// is a key that's held down.
pub fn begin_or_go_on(is_key_repeat: Bool) {
  if not (@is_dragging or is_key_repeat) { begin() }
  @is_dragging = true
}

// A slider uses this, since a touch on one may turn out to be a scroll, which mustn't end the tour.
pub fn end_drag() { @is_dragging = false }

// Anything else ends the tour even if it changed nothing, as a click on a hub does.
pub fn end_drag_and_tour() {
  end_drag()
  studio.end_tour()
}

pub fn forget_unfollowed() { @unfollowed = [] }

// Brings the world up to date with the studio. A slow frame may have several steps in it, and each
// gets its own marbling to go back to.
pub fn History.follow_studio(edit self, edit world: World) {
  for (routine, pour) in replace(edit steps.unfollowed, []) {
    follow(edit world, routine, pour)
    @marblings.record(world.marbling())
  }

  follow(edit world, studio.routine, studio.pour)
}

fn follow(edit world: World, routine: Routine, pour: Pour) {
  if pour != world.pour { world.pour_afresh(routine, pour) }
  world.compose(routine)
}

// ## Steps that begin in the world

// A touch is a step if it begins a stroke of ink.
pub fn History.touch(edit self, edit world: World, at: Vec2) {
  before = world.marbling()
  if world.touch(at) { @marblings.record(before) }
}

// A Break is a step if it goes ahead. It's rehearsed with the latest routine, and a change to that
// withdraws its question before it can be answered.
pub fn History.break(edit self, edit world: World, island: Size) {
  @follow_studio(edit world)
  before = world.marbling()
  add_stir(edit world, world.break(island) else return)
  @marblings.record(before)
}

pub fn History.break_anyway(edit self, edit world: World) {
  @follow_studio(edit world)
  before = world.marbling()
  add_stir(edit world, world.break_anyway() else return)
  @marblings.record(before)
}

// Opening an entry is always a step.
pub fn History.open(edit self, edit world: World, take marbling: Marbling) {
  @follow_studio(edit world)
  @marblings.record(world.marbling())
  bring_back(edit world, marbling)
}

fn add_stir(edit world: World, stir: Stir) {
  // The stir was rehearsed with the world's routine, and nothing that the studio has chosen is
  // lost.
  proved require world.run.routine == studio.routine and world.pour == studio.pour

  world.compose(routines.with_stir(world.run.routine, stir) else panic("the routine is full"))
  studio.adopt(world.run.routine, world.pour)
}

fn bring_back(edit world: World, take marbling: Marbling) {
  // Otherwise the world would follow the studio away from it again.
  claim studio.routine == world.run.routine and studio.pour == world.pour

  world.bring_back(marbling)
  studio.adopt(world.run.routine, world.pour)
}

// ## Undo and Redo

pub fn History.can_undo(self) -> Bool { @marblings.can_undo() }

pub fn History.can_redo(self) -> Bool { @marblings.can_redo() }

pub type Direction = undo | redo

pub fn History.go(edit self, edit world: World, direction: Direction) {
  @follow_studio(edit world)
  var marbling = world.marbling()
  has_moved = match direction {
    :undo => @marblings.undo(edit marbling)
    :redo => @marblings.redo(edit marbling)
  }

  if has_moved { bring_back(edit world, marbling) } else { end_drag_and_tour() }
}
