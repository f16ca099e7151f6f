import ./sealing

pub fn made_up_cast(name: Str, serial: Size) -> Cast {
  Cast {
    serial,
    name,
    repeats: 3,
    shore: Shore { center: grid.middle, squared_radii: [400; shores.sector_count] },
    paint: List.filled(cast_width * cast_width, u32(0xff3c1fd1)),
  }
}

// No Cast can be a speck, so this stands in for one.
data ForgedCast is Bytes { serial: Size, name: Text, repeats: Size, shore: Shore, paint: List<u32> }

fn sealed_with_radius(squared: u8) -> List<u8> {
  shore = Shore { center: grid.middle, squared_radii: [squared; shores.sector_count] }
  paint = made_up_cast("Holm", 1).paint
  sealing.seal(ForgedCast { serial: 1, name: "Holm", repeats: 3, shore, paint })
}

pub fn sealed_speck() -> List<u8> { sealed_with_radius(190) }

test "a stored cast of under 600 cells is refused" {
  expect sealing.unseal<Cast>(sealed_speck()) is none
  expect sealing.unseal<Cast>(sealed_with_radius(191))?.shore.area() == 600
}

fn add_named(edit shelf: Shelf, name: Str) { shelf.add(made_up_cast(name, shelf.next_serial())) }

fn names_on(shelf: Shelf) -> Text {
  shelf.ornaments.map(ornament => Text(ornament?.cast.name else "-")).join(" ")
}

test "a ninth ornament takes the first one's stand" {
  var shelf = Shelf()
  for k in 1..=10 { add_named(edit shelf, "{k}") }
  expect names_on(shelf) == "9 10 3 4 5 6 7 8"
}

// The ornament on stand 2 is the oldest, and one stand may have been left out.
fn shelf_from_storage(except: Stand? = none) -> Shelf {
  var shelf = Shelf()
  for stand, serial in [8, 9, 2, 3, 4, 5, 6, 7] {
    if except != stand {
      shelf.follow_storage(Stand(stand), made_up_cast("{serial}", Size(serial)))
    }
  }

  shelf
}

test "a shelf that comes from storage replaces its oldest ornament next, once it has no gaps" {
  expect shelf_from_storage().next_to_go() == 2

  var shelf = shelf_from_storage(except: 5)
  expect shelf.next_to_go() is none
  for name in ["a", "b"] { add_named(edit shelf, name) }
  expect names_on(shelf) == "8 9 b 3 4 a 6 7" and shelf.next_to_go() == 3
}

test "a stored ornament gives way to the one that another tab replaced it with" {
  var shelf = shelf_from_storage()
  shelf.follow_storage(2, made_up_cast("theirs", 10))
  expect names_on(shelf) == "8 9 theirs 3 4 5 6 7" and shelf.next_to_go() == 3
}

test "an ornament that wasn't stored moves over for another tab's" {
  var shelf = Shelf()
  add_named(edit shelf, "mine")
  for stand in 0..2 {
    shelf.follow_storage(Stand(stand), made_up_cast("theirs", Size(stand)))
  }

  expect names_on(shelf) == "theirs theirs mine - - - - -"
}

test "on a full shelf it stays put, and doesn't bring back the one that it replaced" {
  var shelf = shelf_from_storage()
  add_named(edit shelf, "mine")
  shelf.follow_storage(2, each(made_up_cast("2", 2), made_up_cast("theirs", 10)))
  expect names_on(shelf) == "8 9 mine 3 4 5 6 7" and shelf.stored[2]?.name == "2"
}
