// What the pointer is doing on the tray.
import shading { Vec2, vec2 }
import ../framing
import ../grid
import ../placing
import ../routines { Turntable }
import ../stirs { Stir }
import ../twists
import ./clicks
import ./session
import ./steps
import ./studio

// A turntable is held as it was when it was picked up, so one that shrinks at the rim grows back.
type Grip = moving(Turntable) | stretching(Turntable) | sketching(Stir) | dripping

// The id is that of the pointer which is down. Any other finger is ignored.
var held: (Int, Grip)? = none

// The press on a hub or a knob, until the pointer has gone further than a slip.
var pressed: PointerEvent? = none

// Whether the next press on the tray adds a turntable.
pub var is_placing = false

// The new turntable that's being drawn.
pub live sketch: Stir? = if @held is some((_, :sketching(stir))) { stir } else { none }

const new_turntable = Stir { center: grid.middle, radius: 200, degrees: 135 }

pub fn toggle_placing() {
  @is_placing = not @is_placing and not studio.is_full
  studio.end_tour()
}

pub fn stop_placing() {
  @is_placing = false
  if @sketch is not none { @held = none }
}

// Adds a turntable with no pointer's help. Each goes to a different side of the tray.
pub fn place_anywhere() {
  spot = framing.middle + shading.direction(F32(studio.routine.size) * 2.4) * 150.0
  studio.add(placing.moved(Stir { ..new_turntable, radius: 290 }, spot))
  @is_placing = false
}

pub fn grab_hub(event: PointerEvent, turntable: Turntable) { grab(event, :moving(turntable)) }

pub fn grab_edge(event: PointerEvent, turntable: Turntable) { grab(event, :stretching(turntable)) }

fn grab(event: PointerEvent, grip: Grip) {
  if @held is not none or event.button != 0 { return }
  @held = (event.id, grip)
  @pressed = if grip is :moving(_) | :stretching(_) { event } else { none }
}

// The rest of these are for events on the stage. A hub or a knob hears a press before it does.
pub fn press(event: PointerEvent) {
  if @held is not none or event.button != 0 { return }
  if @is_placing {
    grab(event, :sketching(placing.moved(new_turntable, point_of(event))))
  } else {
    grab(event, :dripping)
    session.send(:touch(point_of(event)))
    studio.end_tour()
  }
}

pub fn drag(event: PointerEvent) {
  (id, grip) = @held else return
  if id != event.id { return }
  if @pressed is some(down) and clicks.is_slip(down, event) { return }

  @pressed = none
  at = point_of(event)
  match grip {
    :moving(turntable) => studio.adjust(turntable.label, placing.moved(turntable.stir, at))
    :stretching(turntable) => studio.adjust(turntable.label, placing.stretched(turntable.stir, at))
    :sketching(stir) => @held = (id, :sketching(placing.stretched(stir, at)))
    :dripping => session.send(:drag(at))
  }
}

pub fn lift(event: PointerEvent) {
  (id, grip) = @held else return
  if id != event.id { return }

  @held = none
  match grip {
    :moving(_) | :stretching(_) => steps.end_drag_and_tour()
    :dripping => session.send(:let_go)
    :sketching(stir) => {
      studio.add(stir)
      @is_placing = false
    }
  }
}

// The browser has taken the pointer away, so a turntable that was half drawn isn't added.
pub fn cancel(event: PointerEvent) {
  if @sketch is none { lift(event) } else { stop_placing() }
}

// The arrow keys move a turntable whose hub has the focus.
pub fn nudge(event: KeyEvent, turntable: Turntable) {
  step = match event.key {
    "ArrowLeft" => vec2(-10.0, 0.0)
    "ArrowRight" => vec2(10.0, 0.0)
    "ArrowUp" => vec2(0.0, -10.0)
    "ArrowDown" => vec2(0.0, 10.0)
    else => return
  }

  event.prevent_default()
  studio.adjust(
    turntable.label,
    placing.moved(turntable.stir, twists.point_of(turntable.stir.center) + step),
    is_key_repeat: event.repeat,
  )
  steps.end_drag_and_tour()
}

fn point_of(event: PointerEvent) -> Vec2 {
  framing.point_under(vec2(F32(event.x), F32(event.y)), F32(event.width), F32(event.height))
}
