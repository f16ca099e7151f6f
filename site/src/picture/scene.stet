// Draws the whole world on a canvas.
import browser
import graphics { Frame, Texture }
import shading { black, smoothstep }
import ../framing
import ../routines { Label }
import ../stirs { Stir }
import ../world { World }
import ./bench
import ./ornaments
import ./outlines { Outline }
import ./surface { Surface }
import ./turntables { Ring }

// What the person is looking at, or working on.
pub data Attention { shows_turntables: Bool, pointed: Label?, sketch: Stir?, island: Size? }

// What the GPU keeps between frames. All of it can be made again from the world.
pub type Scene { surface: Surface, casts: Texture, shelf_changes: Int }

pub fn Scene.new(world: World) -> Scene {
  Scene {
    surface: Surface(world),
    casts: ornaments.casts_of(world.shelf.ornaments),
    shelf_changes: world.shelf.changes,
  }
}

pub fn Scene.draw(edit self, world: World, attention: Attention, canvas: HTMLCanvasElement) {
  @follow(world)

  var frame = Frame.new(canvas)
  flat = @surface.render_flat(edit frame, world.twist())
  camera = framing.camera(F32(frame.width), F32(frame.height))
  blur = camera.size.y / F32(frame.height)
  sea_light = sea_light_for(world)
  frame.render_to_screen(black, (edit pass) => {
    pass.camera = camera
    pass.fill(pixel => {
      at = pixel.position_2d()
      bench.around(surface.color_at(flat, at) * sea_light, at, blur)
    })

    outlines.draw(edit pass, outlines_of(world, attention), flat, world.twist(), blur)
    turntables.draw(edit pass, rings_of(world, attention), blur)
    ornaments.draw(edit pass, world.shelf.ornaments, @casts, blur)
  })
}

fn Scene.follow(edit self, world: World) {
  @surface.follow(world)
  if @shelf_changes != world.shelf.changes {
    (@casts, @shelf_changes) = (ornaments.casts_of(world.shelf.ornaments), world.shelf.changes)
  }
}

fn outlines_of(world: World, attention: Attention) -> List<Outline> {
  world.run.islands.map(island => Outline.of(island, island.id == attention.island))
}

// The lamp dims on the rest of the paint as the first islands are outlined, so that they stand out.
fn sea_light_for(world: World) -> F32 {
  if world.run.islands.is_empty() { return 1.0 }
  are_all_new = world.run.islands.all(island => island.last_shore is none)
  1.0 - 0.2 * (if are_all_new { world.twist().done } else { 1.0 })
}

// A ring glows while it twists, and while the pointer is on its controls.
fn rings_of(world: World, attention: Attention) -> List<Ring> {
  var shown = List<Ring>()
  for turntable in world.run.routine {
    is_pointed = attention.pointed == turntable.label
    if not (attention.shows_turntables or is_pointed) { continue }

    var spin: F32 = 0.0, glow: F32 = if is_pointed { 1.0 } else { 0.0 }
    if world.motion is some(motion) and motion.move.label == turntable.label {
      done = world.twist().done
      spin = if motion.move.stir == turntable.stir { done } else { -done }
      glow = max(glow, smoothstep(0.5, 0.3, (F32(motion.progress) - 0.5).abs()))
    }

    shown.push(Ring.of(turntable.stir, turntable.label.color, spin, glow))
  }

  if attention.sketch is some(stir) { shown.push(Ring.of(stir, 0xffffff, 0.0, 1.0)) }
  shown
}
