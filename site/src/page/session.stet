// Runs the world a frame at a time. The world is too large to be a var, so the views send it
// requests, and read a small report of it.
import browser
import shading { Vec2 }
import extra/undo { History }
import ../inventions
import ../marblings { Marbling }
import ../picture/scene { Attention, Scene }
import ../pours { Pour }
import ../rings { Rings }
import ../routines { Routine }
import ../shelf { Stand }
import ../stirs { Stir }
import ../world { Flow, World }
import ./display
import ./hand
import ./reports { Report }
import ./stored_album
import ./stored_stands
import ./stored_tray
import ./studio

pub type Request =
  | flow(Flow)
  | touch(Vec2)
  | drag(Vec2)
  | let_go
  | keep(Size)
  | replace_ornament(Stand)
  | break(Size)
  | break_anyway
  | release_island
  | invent
  | undo
  | redo
  | add_to_album
  | open(Marbling)

// Each step holds a whole tray's cells, which come to about 3 MB.
const most_steps = 50

pub var report = Report {}
pub var can_undo = false
pub var can_redo = false
var pointed_island: Size? = none
var requests = List<Request>()
var laid_rings: Frozen<Rings>? = none

pub fn point_to(island: Size?) { @pointed_island = island }

pub fn send(request: Request) { @requests.push(request) }

pub fn is_behind() -> Bool { not @requests.is_empty() }

// The world's rings, which take a while to lay out.
pub fn rings() -> Frozen<Rings> {
  await until @laid_rings is not none
  @laid_rings else panic("the rings have gone")
}

task play {
  var last_frame = await Window.next_frame()
  var world = World(studio.routine, studio.pour), scene: Scene? = none
  var steps = History<Marbling>.new(max_steps: most_steps)
  @laid_rings = world.run.tray.rings
  if await stored_tray.open_on(edit world) {
    // Whatever was asked for before it came back wasn't meant for this marbling.
    @requests = []
    _ = studio.take_step_starts()
    studio.adopt(world.run.routine, world.pour)
  }

  loop {
    stored_tray.keep_up_with(world)
    now = await next_frame() else continue

    // A hidden tab gets no frames, so the gap is limited.
    await update(edit world, edit steps, min((now - last_frame) / 1000.0, 0.25))
    last_frame = now
    display.draw(edit scene, world, attention())
  }
}

// Gives the next frame's time, or none if the tab is hidden or shown first.
fn next_frame() -> F64? {
  await race(
    () => some(await Window.next_frame()),
    () => {
      await Window.wait_for(["visibilitychange"])
      none
    },
  )
}

fn attention() -> Attention {
  Attention {
    shows_turntables: studio.shows_turntables,
    pointed: studio.pointed,
    sketch: hand.sketch,
    island: if @report.chosen is some(chosen) { chosen.id } else { @pointed_island },
  }
}

fn update(edit world: World, edit steps: History<Marbling>, seconds: F64) {
  if stored_stands.has_news { await stored_stands.catch_up(edit world) }
  for request in replace(edit @requests, []) {
    if request is :keep(_) | :replace_ornament(_) {
      keeping = await stored_stands.begin_keeping(edit world)
      obey(edit world, edit steps, request)
      await stored_stands.finish_keeping(edit world, keeping)
    } else {
      obey(edit world, edit steps, request)
    }
  }

  follow_studio(edit world, edit steps)
  if world.step(seconds) { studio.continue_tour() }

  latest = Report.of(world)
  if not latest.islands.any(island => island.id == @pointed_island) { @pointed_island = none }
  if latest != @report { @report = latest }
  (@can_undo, @can_redo) = (steps.can_undo(), steps.can_redo())
}

// A slow frame may have several steps in it, and each gets its own marbling to go back to.
fn follow_studio(edit world: World, edit steps: History<Marbling>) {
  (world.pace, world.loops) = (studio.pace, studio.loops)
  for (routine, pour) in studio.take_step_starts() {
    follow(edit world, routine, pour)
    steps.record(world.marbling())
  }

  follow(edit world, studio.routine, studio.pour)
}

fn follow(edit world: World, routine: Routine, pour: Pour) {
  if pour != world.pour { world.pour_afresh(routine, pour) }
  world.compose(routine)
}

// A Break has to be rehearsed with the routine that it will join, which may have just changed. Such
// a change also withdraws a question before it can be answered, and is part of the marbling.
fn Request.needs_latest_routine(self) -> Bool {
  self is :break(_)
    | :break_anyway
    | :replace_ornament(_)
    | :undo
    | :redo
    | :add_to_album
    | :open(_)
}

fn obey(edit world: World, edit steps: History<Marbling>, request: Request) {
  // Whatever the person asks for, the world hasn't been left alone.
  claim world.degrees_untouched == 0

  if request.needs_latest_routine() { follow_studio(edit world, edit steps) }

  match request {
    :flow(flow) => world.set_flow(flow)
    :touch(at) => {
      before = world.marbling()
      if world.touch(at) { steps.record(before) }
    }
    :drag(to) => world.drag(to)
    :let_go => world.let_go()
    :keep(id) => world.keep(id)
    :replace_ornament(stand) => world.replace_ornament(stand)
    :break(id) => {
      before = world.marbling()
      if world.break(id) is some(stir) { add_stir(edit world, edit steps, before, stir) }
    }
    :break_anyway => {
      before = world.marbling()
      if world.break_anyway() is some(stir) { add_stir(edit world, edit steps, before, stir) }
    }
    :invent => studio.start_with(inventions.invent(world.run.tray.rings, Random.below(1_000_000)))
    :release_island => world.release_island()
    :add_to_album => stored_album.add(world)
    :open(marbling) => {
      steps.record(world.marbling())
      bring_back(edit world, marbling)
    }
    :undo | :redo => {
      var marbling = world.marbling()
      has_moved = if request == :undo {
        steps.undo(edit marbling)
      } else {
        steps.redo(edit marbling)
      }

      if has_moved { bring_back(edit world, marbling) } else { studio.settle() }
    }
  }

  world.notice_person()
}

// Adding a stir sets the world stirring, and that mustn't undo a pause that's asked for after it.
fn add_stir(edit world: World, edit steps: History<Marbling>, take before: Marbling, stir: Stir) {
  // The stir was rehearsed with the world's routine, and it joins the studio's.
  proved require world.run.routine == studio.routine

  steps.record(before)
  studio.add_for_break(stir)
  world.compose(studio.routine)
}

fn bring_back(edit world: World, take marbling: Marbling) {
  // Otherwise the world would follow the studio away from it again.
  claim studio.routine == world.run.routine and studio.pour == world.pour

  world.bring_back(marbling)
  studio.adopt(world.run.routine, world.pour)
}
