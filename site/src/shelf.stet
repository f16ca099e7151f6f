// Ornaments, which are casts of islands. They stand on the bench, two at each corner of the tray.
import shading { Vec2 }
import ./clusters { reach }
import ./framing
import ./grid
import ./islands { Island }
import ./shores { Shore }
import ./tray { Tray }

pub const stand_count = 8
pub const stand_radius: F32 = 60.0

// A cast is a square of this many cells each way, with the island's heart in the middle.
pub const cast_width = 2 * reach + 1

pub type Stand = Int where 0 <= it < stand_count

// `paint` is the cast's packed paint, in rows. `repeats` is how many the island had come through,
// and `age` is the seconds since it was kept.
pub data Ornament { name: Text, repeats: Size, shore: Shore, paint: List<u32>, age: F64 = 0.0 }

// An ornament's position in the list is its stand. `kept` counts all that there have ever been.
pub type Shelf { pub readonly ornaments: List<Ornament> = [], pub readonly kept: Size = 0 }
  claim @ornaments.size == min(@kept, stand_count)

pub fn Shelf.new() -> Shelf { Shelf {} }

// Once every stand is taken, the oldest ornament makes way.
pub fn Shelf.add(edit self, take ornament: Ornament) {
  if @kept < stand_count {
    @ornaments.push(ornament)
  } else {
    @ornaments[@kept % stand_count] = ornament
  }

  @kept += 1
}

pub fn Shelf.step(edit self, seconds: F64) {
  for edit ornament in @ornaments { ornament.age += seconds }
}

// Copies an island's paint. The island itself stays in the tray.
pub fn cast(island: Island, repeats: Size, tray: Tray, paint: [u32]) -> Ornament {
  copied = List.filled_by(cast_width * cast_width, k => {
    place =
      grid.beside(island.shore.center, k % cast_width - reach, k / cast_width - reach) else return 0
    paint[tray.cells[place]]
  })

  Ornament { name: island.name(), repeats, shore: island.shore, paint: copied }
}

// The first four stands go clockwise from the top right corner, and then so do the others.
pub fn center_of(stand: Int) -> Vec2 {
  degrees = F32(stand % 4 * 90 - 45) + (if stand < 4 { -7.5 } else { 7.5 })
  framing.middle + shading.direction(degrees.to_radians()) * 537.0
}

test "a ninth ornament takes the first one's stand" {
  shore = Shore { center: grid.middle, squared_radii: [400; shores.sector_count] }
  var shelf = Shelf()
  for k in 1..=10 {
    shelf.add(Ornament { name: "{k}", repeats: 3, shore, paint: [] })
  }

  expect shelf.ornaments.map(ornament => ornament.name).join(" ") == "9 10 3 4 5 6 7 8"
}
