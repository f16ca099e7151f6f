// Draws the whole world on a canvas.
import browser
import gpu
import graphics { Frame, Sampler, Texture }
import shading { black, smoothstep, transparent }
import ../framing
import ../grid
import ../routines { Label }
import ../stirs { Stir }
import ../world { World }
import ./bench
import ./ornaments { Jewel }
import ./outlines { Outline }
import ./surface { Surface }
import ./turntables { Ring }

// What the person is looking at, or working on.
pub data Attention { shows_turntables: Bool, pointed: Label?, sketch: Stir?, island: Size? }

// What the GPU keeps between frames. All of it can be made again from the world.
pub type Scene { surface: Surface, casts: Texture, casts_made: Size }

pub fn Scene.new(world: World) -> Scene {
  Scene {
    surface: Surface(world),
    casts: ornaments.casts_of(world.shelf.ornaments),
    casts_made: world.shelf.kept,
  }
}

pub fn Scene.draw(edit self, world: World, attention: Attention, canvas: HTMLCanvasElement) {
  @surface.follow(world)
  if @casts_made != world.shelf.kept {
    (@casts, @casts_made) = (ornaments.casts_of(world.shelf.ornaments), world.shelf.kept)
  }

  var frame = Frame.new(canvas)
  camera = framing.camera(F32(frame.width), F32(frame.height))
  blur = camera.size.y / F32(frame.height)
  twist = world.twist()
  sea_light = sea_light_for(world)
  sampler = Sampler { repeats: false, most_mipmaps: 3 }
  flat = frame.render_to_texture(
    grid.side,
    grid.side,
    transparent,
    sampler: sampler,
    (edit pass) => { @surface.draw_flat(edit pass, twist) },
  )

  frame.render_to_screen(black, (edit pass) => {
    pass.camera = camera
    pass.fill(pixel => {
      at = pixel.position_2d()
      bench.around(surface.color_at(flat, at) * sea_light, at, blur)
    })

    pass.draw_quads(
      gpu.Buffer.of(
        world.run.islands.map(island => Outline.of(island, island.id == attention.island))
      ),
      :premultiplied,
      outline => outline.quad(twist),
      (pixel, outline) => outline.color_at(pixel, flat, twist, blur),
    )
    pass.draw_quads(
      gpu.Buffer.of(rings(world, attention)),
      :premultiplied,
      ring => ring.quad(),
      (pixel, ring) => ring.color_at(pixel.position_2d(), blur),
    )
    pass.draw_quads(
      gpu.Buffer.of(
        List.filled_by(
          world.shelf.ornaments.size,
          stand => Jewel.of(world.shelf.ornaments[stand], stand),
        )
      ),
      :premultiplied,
      jewel => jewel.quad(),
      (pixel, jewel) => jewel.color_at(pixel, @casts, blur),
    )
  })
}

// The lamp dims on the rest of the paint as the first islands are outlined, so that they stand out.
fn sea_light_for(world: World) -> F32 {
  if world.run.islands.is_empty() { return 1.0 }
  are_all_new = world.run.islands.all(island => island.last_shore is none)
  1.0 - 0.2 * (if are_all_new { world.twist().done } else { 1.0 })
}

// A ring glows while it twists, and while the pointer is on its controls.
fn rings(world: World, attention: Attention) -> List<Ring> {
  var shown = List<Ring>()
  for turntable in world.run.routine {
    is_pointed = attention.pointed == turntable.label
    if not (attention.shows_turntables or is_pointed) { continue }

    var spin: F32 = 0.0, glow: F32 = if is_pointed { 1.0 } else { 0.0 }
    if world.motion is some(motion) and motion.turntable.label == turntable.label {
      done = world.twist().done
      spin = if motion.turntable == turntable { done } else { -done }
      glow = max(glow, smoothstep(0.5, 0.3, (F32(motion.progress) - 0.5).abs()))
    }

    shown.push(Ring.of(turntable.stir, turntable.label.color, spin, glow))
  }

  if attention.sketch is some(stir) { shown.push(Ring.of(stir, 0xffffff, 0.0, 1.0)) }
  shown
}
