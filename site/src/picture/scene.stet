// Draws the whole world on a canvas.
import browser
import gpu
import graphics { Frame, Sampler }
import shading { black, transparent }
import ../framing
import ../grid
import ../world { World }
import ./bench
import ./outlines { Outline }
import ./surface { Surface }

// What the GPU keeps between frames. All of it can be made again from the world.
pub type Scene { surface: Surface }

pub fn Scene.new(world: World) -> Scene { Scene { surface: Surface(world) } }

pub fn Scene.draw(edit self, world: World, canvas: HTMLCanvasElement) {
  @surface.follow(world)

  var frame = Frame.new(canvas)
  camera = framing.camera(F32(frame.width), F32(frame.height))
  blur = camera.size.y / F32(frame.height)
  twist = world.twist()
  sampler = Sampler { repeats: false, most_mipmaps: 3 }
  flat = frame.render_to_texture(
    grid.side,
    grid.side,
    transparent,
    sampler: sampler,
    (edit pass) => { @surface.draw_flat(edit pass, twist) },
  )

  frame.render_to_screen(black, (edit pass) => {
    pass.camera = camera
    pass.fill(pixel => {
      at = pixel.position_2d()
      bench.around(surface.color_at(flat, at), at, blur)
    })

    pass.draw_quads(
      gpu.Buffer.of(world.run.islands.map(Outline.of)),
      :premultiplied,
      outline => outline.quad(twist),
      (pixel, outline) => outline.color_at(pixel, twist, blur),
    )
  })
}
