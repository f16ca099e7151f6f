// A routine is a list of turntables, in the order in which they twist.
import ./stirs { Radius, Stir, least_radius }

pub const most_turntables = 8

// A turntable keeps its label however the routine is reordered.
pub table Label | letter: Str | color: u32 {
  a             | "A"         | 0xffd98a
  b             | "B"         | 0x9fe3ff
  c             | "C"         | 0xffa8c0
  d             | "D"         | 0xb6f0a0
  e             | "E"         | 0xd2b8ff
  f             | "F"         | 0xffb98a
  g             | "G"         | 0x8ff0dc
  h             | "H"         | 0xe8e8e8
}

pub data Turntable { key label: Label, stir: Stir }

pub type Routine = List<Turntable>

// Gives a routine one more stir at its end, unless every label is taken.
pub fn with_stir(routine: Routine, stir: Stir) -> Routine? {
  label = try Label.all.first_where(label => not routine.any(table => table.label == label))
  routine + [Turntable { label, stir }]
}

pub fn routine_of(stirs: [Stir]) -> Routine {
  var routine = Routine()
  for k, stir in stirs { routine.push(Turntable { label: Label.all[k], stir }) }
  routine
}

pub fn stirs_of(routine: Routine) -> List<Stir> { routine.map(turntable => turntable.stir) }
