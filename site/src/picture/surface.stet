// The paint's surface: its cells as textures, and how it looks in the light.
import gpu
import graphics { Frame, Sampler, Texture }
import shading { Rgb, Rgba, Vec2, exp, ln, transparent, vec2 }
import ../grid { Place, side }
import ../twists { Twist }
import ../world { World }
import ./lamp

const flat_sampler = Sampler { repeats: false, most_mipmaps: 3 }

// This is added to each channel, so that none absorbs without limit.
const least_light: F32 = 0.02

// The cells from before and after the latest stir. A texture's alpha is the paint's thickness.
pub type Surface {
  paint: gpu.Buffer<u32>,
  before: Layer,
  after: Layer,
  arrangement: Int,
  painting: Int,
}

type Layer { cells: gpu.Buffer<Place>, texture: Texture }

fn Layer.new(take cells: gpu.Buffer<Place>, paint: gpu.Buffer<u32>) -> Layer {
  Layer { texture: texture_of(cells, paint), cells }
}

fn texture_of(cells: gpu.Buffer<Place>, paint: gpu.Buffer<u32>) -> Texture {
  pixels = gpu.Buffer.filled_by(grid.cell_count, place => paint.items()[cells.items()[place]])
  sampler = Sampler { repeats: false, mipmaps: false }
  graphics.create_texture_from_buffer(pixels, side, sampler: sampler)
}

pub fn Surface.new(world: World) -> Surface {
  paint = gpu.Buffer.of(world.paint)
  before = Layer(gpu.Buffer.of(world.cells_before_motion()), paint)
  after = Layer(gpu.Buffer.of(world.run.tray.cells), paint)
  Surface { paint, before, after, arrangement: world.arrangement, painting: world.painting }
}

// Catches up with the world. Usually that's one stir ahead at most, and the last result is where
// the new stir begins.
pub fn Surface.follow(edit self, world: World) {
  if world.arrangement == @arrangement + 1 {
    @before = replace(edit @after, Layer(gpu.Buffer.of(world.run.tray.cells), @paint))
    @arrangement = world.arrangement
  } else if world.arrangement != @arrangement {
    self = Surface(world)
  }

  if world.painting != @painting {
    (@paint, @painting) = (gpu.Buffer.of(world.paint), world.painting)
    @before.texture = texture_of(@before.cells, @paint)
    @after.texture = texture_of(@after.cells, @paint)
  }
}

// Draws the paint partway through a stir, with no light on it. The old cells are turned forward and
// the new ones back, and one fades into the other, so that nothing jumps at either end.
pub fn Surface.render_flat(self, edit frame: Frame, twist: Twist) -> Texture {
  (before, after) = (@before.texture, @after.texture)
  frame.render_to_texture(side, side, transparent, sampler: flat_sampler, (edit pass) => {
    pass.fill_with_alpha(:replace, pixel => {
      at = pixel.uv * F32(side)
      earlier = before.sample(twist.before(at) / F32(side))
      later = after.sample(twist.after(at) / F32(side))
      absorbance(earlier).mix(absorbance(later), twist.done)
    })
  })
}

// Pigments blend by the light that they absorb, so that's what the flat picture holds. Averaging
// the colors themselves would turn fine threads pale and gray.
fn absorbance(paint: Rgba) -> Rgba {
  paint.rgb().map(light => -ln(light + least_light)).with_alpha(paint.a)
}

// The lit paint at a point of the tray, from a texture that `render_flat` made.
pub fn color_at(flat: Texture, at: Vec2) -> Rgb {
  (right, down) = (vec2(1.6, 0.0), vec2(0.0, 1.6))
  slope = vec2(
    thickness(flat, at + right) - thickness(flat, at - right),
    thickness(flat, at + down) - thickness(flat, at - down),
  )

  absorbed = flat.sample(at / F32(side), mip_level: 0.8).rgb()
  lamp.gloss(absorbed.map(amount => exp(-amount) - least_light), slope * 2.2)
}

// It's read from a smaller mipmap, since wet paint levels out over a few cells.
fn thickness(flat: Texture, at: Vec2) -> F32 { flat.sample(at / F32(side), mip_level: 1.8).a }
