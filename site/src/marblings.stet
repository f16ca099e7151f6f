// A marbling is all that's on the tray, apart from how it's being shown.
import bytes { Bytes }
import ./grid { Place, cell_count }
import ./pours { Pour }
import ./rings { Rings }
import ./runs { Run, RunRecord }

// `strokes` counts the strokes of ink, which decides the next one's color.
pub data Marbling { run: Run, pour: Pour, ink: Ink, strokes: Size }

// The cells whose paint isn't as it was poured, by their homes, and the packed paint of each.
pub data Ink { homes: List<Place>, paints: List<u32> } where homes.size == paints.size

// Whether this ink, over the poured paint, gives just that paint.
pub spec fn Ink.makes(self, poured: [u32], paint: [u32]) -> Bool {
  poured.size == cell_count
    and paint.size == cell_count
    and (every k, home in @homes { @paints[k] == paint[home] })
    and every home: Place { @homes.has(home) or paint[home] == poured[home] }
}

pub fn Ink.between(poured: [u32], paint: [u32]) -> Ink {
  require poured.size == cell_count and paint.size == cell_count
  claim result.makes(poured, paint)

  var homes = List<Place>()
  for home in 0..cell_count {
    if paint[home] != poured[home] { homes.push(Place(home)) }
  }

  Ink { paints: homes.map(home => paint[home]), homes }
}

pub fn Ink.over(self, poured: [u32]) -> List<u32> {
  require poured.size == cell_count
  claim every inked: List<u32> {
    if @makes(poured, inked) { result == inked }
  }

  var paint: List<u32> = poured
  for k, home in @homes {
    invariant every inked: List<u32> {
      if @makes(poured, inked) {
        every cell in 0..cell_count { paint[cell] == inked[cell] or @homes[k..].has(Place(cell)) }
      }
    }

    paint[home] = @paints[k]
  }

  paint
}

// ## Storing a marbling

// It takes longer to bring a marbling back with each stir that's in it.
pub const most_stirs = 1000

pub data MarblingRecord is Bytes { run: RunRecord, pour: Pour, ink: Ink, strokes: Size }

// Makes every stir again, which takes a while. It's none if the record would break a rule.
pub fn Marbling.rebuilt(take rings: Rings, record: MarblingRecord) -> Marbling? {
  claim if result is some(marbling) {
    marbling.run.record() == record.run
      and marbling.run.tray.rings == rings
      and (marbling.pour, marbling.ink, marbling.strokes)
        == (record.pour, record.ink, record.strokes)
  }

  if record.run.history.size > most_stirs or record.strokes > runs.largest_count { return none }
  run = try Run.rebuilt(rings, record.run)
  Marbling { run, pour: record.pour, ink: record.ink, strokes: record.strokes }
}
