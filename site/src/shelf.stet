// Ornaments, which are casts of islands. They stand on the bench, two at each corner of the tray.
import shading { Vec2 }
import ./clusters { reach }
import ./framing
import ./grid { Place }
import ./islands { Island }
import ./shores { Shore }
import ./tray { Tray }

pub const stand_count = 8
pub const stand_radius: F32 = 60.0

// A cast is a square of this many cells each way, with the island's heart in the middle.
pub const cast_width = 2 * reach + 1

pub type Stand = Int where 0 <= it < stand_count

// `paint` is the cast's packed paint, in rows, and `repeats` is how many the island had come
// through. Only `Cast.of` makes one, and nothing changes it.
pub type Cast {
  pub readonly name: Text,
  pub readonly repeats: Size,
  pub readonly shore: Shore,
  pub readonly paint: List<u32>,
} where paint.size == cast_width * cast_width

// Whether the cast has the island's outline, and the paint of every cell that shows inside it.
pub spec fn Cast.is_copy_of(self, island: Island, tray: Tray, paint: [u32]) -> Bool {
  @shore == island.shore and every place: Place {
    if island.shore.may_show(place) {
      right = grid.column(place) - grid.column(@shore.center)
      down = grid.row(place) - grid.row(@shore.center)
      -reach <= right <= reach
        and -reach <= down <= reach
        and tray.cells[place] < paint.size
        and @paint[(reach + down) * cast_width + reach + right] == paint[tray.cells[place]]
    }
  }
}

// Copies an island's paint. The island itself stays in the tray.
pub fn Cast.of(island: Island, repeats: Size, tray: Tray, paint: [u32]) -> Cast {
  require paint.size == grid.cell_count
  claim result.is_copy_of(island, tray, paint)
  claim result.name == island.name() and result.repeats == repeats

  copied = List.filled_by(cast_width * cast_width, k => {
    place =
      grid.beside(island.shore.center, k % cast_width - reach, k / cast_width - reach) else return 0
    paint[tray.cells[place]]
  })

  Cast { name: island.name(), repeats, shore: island.shore, paint: copied }
}

// `age` is the seconds since it was kept.
pub data Ornament { cast: Cast, age: F64 = 0.0 }

// An ornament's position in the list is its stand. `kept` counts all that there have ever been.
pub type Shelf { pub readonly ornaments: List<Ornament> = [], pub readonly kept: Size = 0 }
  claim @ornaments.size == min(@kept, stand_count)

pub fn Shelf.new() -> Shelf { Shelf {} }

// Whether the shelf has the latest eight of these casts, each on the stand that it was first given.
pub spec fn Shelf.shows(self, casts: [Cast]) -> Bool {
  @kept == casts.size
    and every k in max(casts.size - 8, 0)..casts.size { @ornaments[k % 8].cast == casts[k] }
}

// Whether each ornament of an earlier shelf is still on its stand, apart from any that was given
// up.
pub spec fn Shelf.still_has(self, earlier: Shelf, given_up: Stand?) -> Bool {
  every stand, was in earlier.ornaments {
    given_up == stand or (stand < @ornaments.size and @ornaments[stand].cast == was.cast)
  }
}

// Once every stand is taken, the oldest ornament has to make way for the next.
pub fn Shelf.next_to_go(self) -> Stand? {
  if @kept < stand_count { none } else { @kept % stand_count }
}

pub fn Shelf.add(edit self, take cast: Cast) {
  if @next_to_go() is some(stand) {
    @ornaments[stand] = Ornament { cast }
  } else {
    @ornaments.push(Ornament { cast })
  }

  @kept += 1
}

pub fn Shelf.step(edit self, seconds: F64) {
  claim @kept == old @kept
  claim every stand, ornament in @ornaments { ornament.cast == (old @ornaments)[stand].cast }

  for edit ornament in @ornaments { ornament.age += seconds }
}

// The first four stands go clockwise from the top right corner, and then so do the others.
pub fn center_of(stand: Int) -> Vec2 {
  degrees = F32(stand % 4 * 90 - 45) + (if stand < 4 { -7.5 } else { 7.5 })
  framing.middle + shading.direction(degrees.to_radians()) * 537.0
}

test "a ninth ornament takes the first one's stand" {
  shore = Shore { center: grid.middle, squared_radii: [400; shores.sector_count] }
  var shelf = Shelf()
  for k in 1..=10 {
    shelf.add(Cast {
      name: "{k}",
      repeats: 3,
      shore,
      paint: List.filled(cast_width * cast_width, u32(0)),
    })
  }

  expect shelf.ornaments.map(ornament => ornament.cast.name).join(" ") == "9 10 3 4 5 6 7 8"
}
