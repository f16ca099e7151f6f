// Routines that are known to leave good islands.
import ./grid { side }
import ./pours { Pour }
import ./routines { Routine, routine_of }
import ./stirs { Degrees, Radius, Stir }

pub data Piece { name: Text, pour: Pour, routine: Routine }

// A turntable that's so far right of the tray's middle and so far below it. Negative degrees are
// counterclockwise.
fn at(right: Int, down: Int, radius: Radius, degrees: Int) -> Stir {
  center = grid.place_at(side / 2 + right, side / 2 + down)
  Stir { center, radius, degrees: Degrees(degrees.abs()), is_clockwise: degrees > 0 }
}

pub const pieces: List<Piece> = [
  Piece {
    name: "Archipelago",
    pour: Pour { pattern: :pebbles, palette: :lagoon },
    routine: routine_of([at(0, 0, 446, 75), at(0, -250, 195, 105), at(0, 250, 195, 105)]),
  },
  Piece {
    name: "Pentagram",
    pour: Pour { pattern: :pebbles, palette: :ember },
    routine: routine_of([
      at(0, -140, 304, 90), at(-82, 113, 304, 90), at(133, -43, 304, 90), at(-133, -43, 304, 90),
      at(82, 113, 304, 90),
    ]),
  },
  Piece {
    name: "Four winds",
    pour: Pour { pattern: :ripples, palette: :orchid },
    routine: routine_of([
      at(0, -210, 234, 185), at(210, 0, 234, -185), at(0, 210, 234, 185), at(-210, 0, 234, -185),
    ]),
  },
  Piece {
    name: "Trefoil",
    pour: Pour { pattern: :ribbons, palette: :fern },
    routine: routine_of([at(0, -170, 274, 75), at(147, 85, 274, 75), at(-147, 85, 274, 75)]),
  },
  Piece {
    name: "Moon and tide",
    pour: Pour { pattern: :ribbons, palette: :lagoon },
    routine: routine_of([at(0, 0, 446, 135), at(0, -160, 285, 90)]),
  },
  Piece {
    name: "Compass",
    pour: Pour { pattern: :ripples, palette: :orchid },
    routine: routine_of([
      at(0, -90, 354, 75), at(-90, 0, 354, -75), at(0, 90, 354, 75), at(90, 0, 354, -75),
    ]),
  },
  Piece {
    name: "Two spoons",
    pour: Pour { pattern: :pebbles, palette: :fern },
    routine: routine_of([at(-90, 0, 355, 240), at(90, 0, 355, 120)]),
  },
]

pub const own_name = "Your own routine"

pub fn name_of(routine: Routine) -> Text {
  pieces.first_where(piece => piece.routine == routine)?.name else own_name
}
