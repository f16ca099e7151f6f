// Runs the world a frame at a time. The world is too large to be a var, so the views send it
// requests, and read a small report of it.
import browser
import shading { Vec2 }
import ../inventions
import ../marblings { Marbling }
import ../picture/scene { Attention, Scene }
import ../rings { Rings }
import ../shelf { Stand }
import ../world { Flow, World }
import ./display
import ./hand
import ./reports { Report }
import ./steps { History }
import ./stored_album
import ./stored_stands
import ./stored_tray
import ./studio

pub type Request =
  | flow(Flow)
  | touch(Vec2)
  | drag(Vec2)
  | let_go
  | keep(Size)
  | replace_ornament(Stand)
  | break(Size)
  | break_anyway
  | release_island
  | invent
  | undo
  | redo
  | add_to_album
  | open(Marbling)

pub var report = Report {}
pub var can_undo = false
pub var can_redo = false
var pointed_island: Size? = none
var requests = List<Request>()
var laid_rings: Frozen<Rings>? = none

pub fn point_to(island: Size?) { @pointed_island = island }

pub fn send(request: Request) { @requests.push(request) }

pub fn is_behind() -> Bool { not @requests.is_empty() }

// The world's rings, which take a while to lay out.
pub fn rings() -> Frozen<Rings> {
  await until @laid_rings is not none
  @laid_rings else panic("the rings have gone")
}

task play {
  var last_frame = await Window.next_frame()
  var world = World(studio.routine, studio.pour), scene: Scene? = none
  var history = History()
  @laid_rings = world.run.tray.rings
  if await stored_tray.open_on(edit world) {
    // Whatever was asked for before it came back wasn't meant for this marbling.
    @requests = []
    steps.forget_unfollowed()
    studio.adopt(world.run.routine, world.pour)
  }

  loop {
    stored_tray.keep_up_with(world)
    now = await next_frame() else continue

    // A hidden tab gets no frames, so the gap is limited.
    await update(edit world, edit history, min((now - last_frame) / 1000.0, 0.25))
    last_frame = now
    display.draw(edit scene, world, attention())
  }
}

// Gives the next frame's time, or none if the tab is hidden or shown first.
fn next_frame() -> F64? {
  await race(
    () => some(await Window.next_frame()),
    () => {
      await Window.wait_for(["visibilitychange"])
      none
    },
  )
}

fn attention() -> Attention {
  Attention {
    shows_turntables: studio.shows_turntables,
    pointed: studio.pointed,
    sketch: hand.sketch,
    island: if @report.chosen is some(chosen) { chosen.id } else { @pointed_island },
  }
}

fn update(edit world: World, edit history: History, seconds: F64) {
  if stored_stands.has_news { await stored_stands.catch_up(edit world) }
  for request in replace(edit @requests, []) {
    if request is :keep(_) | :replace_ornament(_) {
      keeping = await stored_stands.begin_keeping(edit world)
      obey(edit world, edit history, request)
      await stored_stands.finish_keeping(edit world, keeping)
    } else {
      obey(edit world, edit history, request)
    }
  }

  history.follow_studio(edit world)
  (world.pace, world.loops) = (studio.pace, studio.loops)
  if world.step(seconds) { studio.continue_tour() }

  latest = Report.of(world)
  if not latest.islands.any(island => island.id == @pointed_island) { @pointed_island = none }
  if latest != @report { @report = latest }
  (@can_undo, @can_redo) = (history.can_undo(), history.can_redo())
}

fn obey(edit world: World, edit history: History, request: Request) {
  // Whatever the person asks for, the world hasn't been left alone.
  claim world.degrees_untouched == 0

  match request {
    :touch(at) => history.touch(edit world, at)
    :break(id) => history.break(edit world, id)
    :break_anyway => history.break_anyway(edit world)
    :open(marbling) => history.open(edit world, marbling)
    :undo => history.go(edit world, :undo)
    :redo => history.go(edit world, :redo)
    :invent => studio.start_with(inventions.invent(world.run.tray.rings, Random.below(1_000_000)))
    :flow(flow) => world.set_flow(flow)
    :drag(to) => world.drag(to)
    :let_go => world.let_go()
    :keep(id) => world.keep(id)
    :release_island => world.release_island()
    :replace_ornament(stand) => {
      // A change in the same frame withdraws the question before it can be answered.
      history.follow_studio(edit world)
      world.replace_ornament(stand)
    }
    :add_to_album => {
      // Such a change is also part of the marbling that's added.
      history.follow_studio(edit world)
      stored_album.add(world)
    }
  }

  world.notice_person()
}
