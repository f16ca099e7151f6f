// Ornaments, which are casts of islands. They stand on the bench, two at each corner of the tray.
import bytes { Bytes }
import shading { Vec2 }
import ./clusters { reach }
import ./framing
import ./grid { Place }
import ./islands { Island }
import ./shores { Shore }
import ./tray { Tray }

pub const stand_count = 8
pub const stand_radius: F32 = 60.0

// A cast is a square of this many cells each way, with the island's heart in the middle.
pub const cast_width = 2 * reach + 1

pub type Stand = Int where 0 <= it < stand_count

// `paint` is the cast's packed paint, in rows, and `repeats` is how many the island had come
// through. A newer cast has a higher `serial`. Nothing changes a cast once it's made.
pub type Cast {
  pub readonly serial: Size,
  pub readonly name: Text,
  pub readonly repeats: Size,
  pub readonly shore: Shore,
  pub readonly paint: List<u32>,
} where paint.size == cast_width * cast_width
  // None is cast from a speck.
  claim @shore.area() >= 600

pub Cast is Bytes

// Whether the cast has the island's outline, and the paint of every cell that shows inside it.
pub spec fn Cast.is_copy_of(self, island: Island, tray: Tray, paint: [u32]) -> Bool {
  @shore == island.shore and every place: Place {
    if island.shore.may_show(place) {
      right = grid.column(place) - grid.column(@shore.center)
      down = grid.row(place) - grid.row(@shore.center)
      -reach <= right <= reach
        and -reach <= down <= reach
        and tray.cells[place] < paint.size
        and @paint[(reach + down) * cast_width + reach + right] == paint[tray.cells[place]]
    }
  }
}

// Copies an island's paint. The island itself stays in the tray.
pub fn Cast.of(island: Island, repeats: Size, tray: Tray, paint: [u32], serial: Size = 0) -> Cast {
  proved require not island.is_speck()
  require paint.size == grid.cell_count
  claim result.is_copy_of(island, tray, paint)
  claim result.name == island.name() and result.repeats == repeats and result.serial == serial

  copied = List.filled_by(cast_width * cast_width, k => {
    place =
      grid.beside(island.shore.center, k % cast_width - reach, k / cast_width - reach) else return 0
    paint[tray.cells[place]]
  })

  Cast { serial, name: island.name(), repeats, shore: island.shore, paint: copied }
}

// `age` is the seconds since it was kept.
pub data Ornament { cast: Cast, age: F64 = 0.0 }

// An ornament that wasn't kept in this tab has long since landed on its stand.
const age_when_landed = 60.0

// `stored` has the cast that this tab last had both on each stand and in storage. It differs from
// the stand's ornament if the browser wouldn't store that. `changes` lets a picture tell when it's
// out of date.
pub type Shelf {
  pub readonly ornaments: List<Ornament?> = List.filled(stand_count, none),
  pub readonly stored: List<Cast?> = List.filled(stand_count, none),
  pub readonly changes: Int = 0,
} where ornaments.size == stand_count and stored.size == stand_count

pub fn Shelf.new() -> Shelf { Shelf {} }

pub fn Shelf.cast_on(self, stand: Stand) -> read Cast? { @ornaments[stand]?.cast }

// Whether each ornament of an earlier shelf is still on its stand, apart from any that was given
// up.
pub spec fn Shelf.still_has(self, earlier: Shelf, given_up: Stand?) -> Bool {
  every stand: Stand {
    given_up == stand or earlier.cast_on(stand) is none or @cast_on(stand) == earlier.cast_on(stand)
  }
}

fn Shelf.free_stand(self) -> Stand? {
  Stand(try @ornaments.find_where(ornament => ornament is none))
}

// Once every stand is taken, the oldest ornament has to make way for the next.
pub fn Shelf.next_to_go(self) -> Stand? {
  claim (result is none) == any stand: Stand { @cast_on(stand) is none }
  claim if result is some(oldest) {
    every stand: Stand { (@serial_on(oldest), oldest) <= (@serial_on(stand), stand) }
  }

  if @free_stand() is not none { return none }
  var oldest: Stand = 0
  for stand in 0..stand_count {
    if @serial_on(Stand(stand)) < @serial_on(oldest) { oldest = Stand(stand) }
  }

  oldest
}

// A free stand counts as older than any ornament.
fn Shelf.serial_on(self, stand: Stand) -> Int {
  if @ornaments[stand] is some(ornament) { ornament.cast.serial } else { -1 }
}

// Where the next ornament will go.
pub fn Shelf.next_stand(self) -> Stand {
  @free_stand() else @next_to_go() else panic("a full shelf has an oldest ornament")
}

pub fn Shelf.next_serial(self) -> Size {
  claim every stand: Stand { @serial_on(stand) < result }

  var next: Size = 0
  for stand in 0..stand_count { next = max(next, Size(@serial_on(Stand(stand)) + 1)) }
  next
}

pub fn Shelf.add(edit self, take cast: Cast) {
  @ornaments[@next_stand()] = Ornament { cast }
  @changes += 1
}

pub fn Shelf.note_stored(edit self, stand: Stand) { @stored[stand] = @cast_on(stand) }

// Takes in a cast that's in storage, which another tab may have put there. That tab can't have
// asked about an ornament that was never stored, so such a one moves to a free stand, or else stays
// put.
pub fn Shelf.follow_storage(edit self, stand: Stand, take cast: Cast) {
  claim every other: Stand {
    if (old self).cast_on(other) is some(was)
        and not (other == stand and old @stored[stand] == was) {
      any now: Stand { @cast_on(now) == was }
    }
  }

  if @stored[stand] == cast { return }
  if @ornaments[stand] is not none and @cast_on(stand) != @stored[stand] {
    @ornaments.swap(stand, @free_stand() else return)
  }

  @stored[stand] = cast
  @ornaments[stand] = Ornament { cast, age: age_when_landed }
  @changes += 1
}

pub fn Shelf.step(edit self, seconds: F64) {
  claim @stored == old @stored and @next_to_go() == (old self).next_to_go()
  claim every stand: Stand { @cast_on(stand) == (old self).cast_on(stand) }

  for edit standing in @ornaments {
    if edit standing is some(ornament) { ornament.age += seconds }
  }
}

// The first four stands go clockwise from the top right corner, and then so do the others.
pub fn center_of(stand: Int) -> Vec2 {
  degrees = F32(stand % 4 * 90 - 45) + (if stand < 4 { -7.5 } else { 7.5 })
  framing.middle + shading.direction(degrees.to_radians()) * 537.0
}
