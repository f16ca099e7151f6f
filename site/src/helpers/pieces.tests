// The gallery's pieces, and the first islands that are found in any of them, by name.
import ../gallery { Piece }

pub const archipelago = named("Archipelago")
pub const pentagram = named("Pentagram")
pub const four_winds = named("Four winds")
pub const trefoil = named("Trefoil")
pub const moon_and_tide = named("Moon and tide")
pub const compass = named("Compass")
pub const two_spoons = named("Two spoons")

fn named(name: Str) -> Piece {
  gallery.pieces.first_where(piece => piece.name == name) else panic("there's no {name}")
}

// Islands get their ids in the order that they're found, so until one has gone, these are also
// their positions in a run's list.
pub const skerry = 0
pub const holm = 1
pub const cay = 3
pub const calf = 6
pub const stack = 7
pub const motu = 8
pub const tombolo = 9
