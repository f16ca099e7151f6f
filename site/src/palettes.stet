// The colors that a tray is poured with. Each palette keeps to one side of the color wheel, so that
// paint which has blended is still a clear color and not mud.

pub const pigment_count = 7

// Pigments run from dark to light. The first is the ground, which shows between the others.
pub type Pigment = Int where 0 <= it < pigment_count

// Colors are written as in CSS.
pub table Palette | label: Str | colors: [u32; 7] {
  lagoon          | "Lagoon"   | [0x071a4a, 0x0f3fa8, 0x0a7fd0, 0x12b8c4, 0x7fe6d0, 0xfff3d2, 0xffb627]
  ember           | "Ember"    | [0x33061e, 0x860f3c, 0xd11f3c, 0xf4602a, 0xfca72c, 0xffe08a, 0xfff6e6]
  orchid          | "Orchid"   | [0x150a40, 0x3a22a8, 0x7a35d0, 0xd13fb0, 0xff7a95, 0xffc9a8, 0xfff2e4]
  fern            | "Fern"     | [0x03242b, 0x05574f, 0x0b8f63, 0x54bd4c, 0xc4dd45, 0xfff2a0, 0xfffbec]
}

// The inks for dripping, which stand out from the palette's own pigments.
pub table inks(palette: Palette) -> [u32; 3] {
  :lagoon => [0xf2382f, 0xff8fc2, 0xff7a1a]
  :ember  => [0x0fb5c9, 0x1d3fc4, 0x8fefd2]
  :orchid => [0xffd21f, 0x22d8c0, 0xb4ec3c]
  :fern   => [0xe8336d, 0xff8a1e, 0x8b45e0]
}

// A cell's paint as a texture holds it: red, green and blue from the low byte up, and then its
// thickness, which is given from 0.0 to 1.0.
pub fn packed(color: u32, thickness: F64) -> u32 {
  height = u32((thickness * 255.0).to_int_clamped(0, 255))
  (color >> 16) | (color & 0xff00) | ((color & 0xff) << 16) | (height << 24)
}

expect packed(0xd11f3c, 1.0) == 0xff3c1fd1
