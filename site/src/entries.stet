// An entry of the album: a marbling, and a small picture of its paint.
import bytes { Bytes }
import ./gallery
import ./grid { Coordinate }
import ./marblings { MarblingRecord }
import ./world { World }

pub const most_entries = 24

const cells_in_a_pixel = 4
pub const picture_side = grid.side / cells_in_a_pixel

// Pixels in rows, each as its red, green, blue and alpha.
pub type Picture = List<u8> where it.size == picture_side * picture_side * 4

pub data Entry is Bytes { marbling: MarblingRecord, picture: Picture }

pub fn Entry.of(world: World) -> Entry {
  var pixels = List<u8>()
  for top in 0..grid.side by cells_in_a_pixel {
    for left in 0..grid.side by cells_in_a_pixel { pixels.extend(average_color(world, left, top)) }
  }

  Entry { marbling: world.record(), picture: Picture(pixels) }
}

fn average_color(world: World, left: Int, top: Int) -> [u8; 4] {
  var red = 0, green = 0, blue = 0
  for y in top..top + cells_in_a_pixel {
    for x in left..left + cells_in_a_pixel {
      paint = Int(world.paint[world.run.tray.cells[grid.place_at(Coordinate(x), Coordinate(y))]])
      red += paint & 0xff
      green += (paint >> 8) & 0xff
      blue += (paint >> 16) & 0xff
    }
  }

  cells = cells_in_a_pixel * cells_in_a_pixel
  [u8(red / cells), u8(green / cells), u8(blue / cells), 255]
}

// What the album shows of an entry.
pub data Card { name: Text, repeats: Size, islands: Size, picture: Frozen<Picture> }

pub fn Entry.card(self) -> Card {
  run = @marbling.run
  Card {
    name: gallery.name_of(run.routine),
    repeats: run.repeat_ends.size,
    islands: run.islands.size,
    picture: Frozen.of(@picture),
  }
}

pub fn Card.counts(self) -> Text {
  "{@repeats.with_noun("repeat", "repeats")}, {@islands.with_noun("island", "islands")}"
}

// A name for a new entry, which sorts after those that are in use. With `unique` in it, it's never
// the name of one that has been removed, either.
pub fn next_name(in_use: [Text], unique: Str) -> Text {
  latest = in_use.filter_map(name => u32.of(try name.cut('-').0.to_int())).max() else 0
  "{(Int(latest) + 1).zero_pad(10)}-{unique}"
}

expect next_name([], "a") == "0000000001-a"
expect next_name(["0000000009-z", "junk", "0000000002-y"], "a") == "0000000010-a"
