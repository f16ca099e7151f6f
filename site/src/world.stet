// The world: a run of a routine, the paint that it stirs, and the pace at which that's shown. This
// file has its state, and each of its parts in world/ has one of its jobs.
import shading { Vec2 }
import ./breaker { Plan }
import ./drips { Dropper }
import ./grid { Place }
import ./islands { Fate, Island }
import ./marblings { Ink, Marbling, MarblingRecord }
import ./palettes
import ./pours { Pour }
import ./ring_layout
import ./routines { Routine, Turntable }
import ./runs { Move, Run }
import ./sealing
import ./shelf { Cast, Shelf, Stand }
import ./stirs { Stir }
import ./twists { Twist }

part world/breaking, world/clock, world/coming_back, world/composing, world/keeping, world/touching

// Why nothing has been done with an island yet. A Break that would cost kept islands awaits a yes,
// and so does a Keep that would replace an ornament.
pub type Notice = would_cost(Plan) | would_replace(Stand) | found_no_stir

pub data Choice { island: Size, notice: Notice? = none }

pub type World {
  pub readonly run: Run,
  pub readonly pour: Pour,

  // Each cell's packed paint, listed by the cell's home, as it is now and as it was poured.
  pub readonly paint: List<u32>,
  poured: List<u32>,
  pub readonly shelf: Shelf = Shelf(),
  pub readonly flow: Flow = :stirring,
  pub readonly motion: Motion? = none,

  // The repeats that have been shown to their end, which the run can be one ahead of.
  pub readonly repeats: Size = 0,

  // These count the changes to the tray's cells and to their paint, so that a picture can tell when
  // it's out of date.
  pub readonly arrangement: Int = 0,
  pub readonly painting: Int = 0,

  // This counts the changes to the routine. One turntable may take another's place and look the
  // same.
  composition: Int = 0,

  // The island that has been touched. No stir starts while there is one.
  pub readonly chosen: Choice? = none,
  pub pace: Pace = :steady,
  pub loops: Bool = true,
  rest_seconds: F64 = seconds_on_fresh_paint,

  // How far the turntables have twisted since the person last did anything.
  pub readonly degrees_untouched: Size = 0,

  // The stroke of ink that's under way, and how many there have been, which decides the next color.
  dropper: Dropper? = none,
  strokes: Size = 0,
}
  claim @poured == @pour.paint()
  // An ornament stays as it was cast, and nothing takes it off its stand unasked.
  claim every method except [replace_ornament, make_ornament, follow_storage] {
    @shelf.still_has(old @shelf, none)
  }
  // A plan that awaits a yes is never out of date.
  claim if @chosen is some(choice) and choice.notice is some(:would_cost(plan)) {
    breaker.destroys(@run, choice.island, plan.stir)
      and not breaker.spares_others(@run, choice.island, plan.stir)
  }
  // Nor is a question about an ornament.
  claim if @chosen is some(choice) and choice.notice is some(:would_replace(stand)) {
    @shelf.next_to_go() == stand
      and @run.island(choice.island) is some(island)
      and not island.is_speck()
  }

pub fn World.new(take routine: Routine, pour: Pour) -> World {
  poured = pour.paint()
  World { run: Run(ring_layout.even_rings(), routine), pour, paint: poured, poured }
}
