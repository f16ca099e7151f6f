// A routine is a list of turntables, in the order in which they twist.
import ./stirs { Radius, Stir, least_radius }

pub const most_turntables = 8

// A turntable keeps its label however the routine is reordered.
pub table Label | letter: Str | color: u32 | css: Literal {
  a             | "A"         | 0xffd98a   | "#ffd98a"
  b             | "B"         | 0x9fe3ff   | "#9fe3ff"
  c             | "C"         | 0xffa8c0   | "#ffa8c0"
  d             | "D"         | 0xb6f0a0   | "#b6f0a0"
  e             | "E"         | 0xd2b8ff   | "#d2b8ff"
  f             | "F"         | 0xffb98a   | "#ffb98a"
  g             | "G"         | 0x8ff0dc   | "#8ff0dc"
  h             | "H"         | 0xe8e8e8   | "#e8e8e8"
}

pub data Turntable { key label: Label, stir: Stir }

pub type Routine = List<Turntable>

// Gives a routine one more stir at its end, unless every label is taken.
pub fn with_stir(routine: Routine, stir: Stir) -> Routine? {
  label = try Label.all.first_where(label => not routine.any(table => table.label == label))
  routine + [Turntable { label, stir }]
}

pub fn has_distinct_labels(routine: Routine) -> Bool {
  Set.of(routine.map(turntable => turntable.label)).size == routine.size
}

pub fn routine_of(stirs: [Stir]) -> Routine {
  var routine = Routine()
  for k, stir in stirs { routine.push(Turntable { label: Label.all[k], stir }) }
  routine
}

pub fn stirs_of(routine: Routine) -> List<Stir> { routine.map(turntable => turntable.stir) }
