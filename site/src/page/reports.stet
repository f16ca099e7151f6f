// The little that the views need to know of the world.
import shading { Vec2 }
import ../breaker { Obstacle }
import ../islands { Fate, Island }
import ../routines { Label }
import ../runs { Run }
import ../shelf { Cast }
import ../twists
import ../world { Flow, Notice, World }

// An island's area is as it's listed, and its radius is about that of its outline.
pub data Sighting {
  key id: Size,
  name: Text,
  area: Int,
  obstacle: Obstacle?,
  fate: Fate,
  center: Vec2,
  radius: F32,
}

// `twisting` is the turntable that's moving, and `captions` describe the ornaments, stand by stand.
// `at_risk` names the kept islands that breaking the chosen one would cost.
pub data Report {
  flow: Flow = :stirring,
  repeats: Size = 0,
  next_survey: Size? = runs.repeats_before_survey,
  is_fresh: Bool = true,
  twisting: Label? = none,
  islands: List<Sighting> = [],
  chosen: Sighting? = none,
  notice: Notice? = none,
  at_risk: List<Text> = [],
  captions: List<Text?> = [],
}

pub fn Report.of(world: World) -> Report {
  islands = world.run.islands.map(island => sighting_of(world.run, island))
  Report {
    flow: world.flow,
    repeats: world.repeats,
    next_survey: world.run.next_survey(),
    is_fresh: world.run.tray.history.is_empty(),
    twisting: world.motion?.move.label,
    chosen: islands.first_where(sighting => sighting.id == world.chosen?.island),
    notice: world.chosen?.notice,
    at_risk: islands
      .filter(sighting => is_at_risk(world, sighting.id))
      .map(sighting => sighting.name),
    islands,
    captions: world.shelf.ornaments.map(
      standing => standing.map(ornament => caption_of(ornament.cast))
    ),
  }
}

fn is_at_risk(world: World, id: Size) -> Bool {
  world.chosen?.notice is some(:would_cost(plan)) and plan.casualties.has(id)
}

fn caption_of(cast: Cast) -> Text {
  "{cast.name}, kept after {cast.repeats.with_noun("repeat", "repeats")}"
}

// A speck's area is exact, since rounding could make it look large enough to keep.
fn listed_area(cells: Int) -> Int {
  claim (result < 600) == (cells < 600)

  if cells < islands.area_to_last { cells } else { (cells + 50) / 100 * 100 }
}

test listed_area {
  81     => 81
  599    => 599
  600    => 600
  649    => 600
  14_650 => 14_700
}

fn sighting_of(run: Run, island: Island) -> Sighting {
  Sighting {
    id: island.id,
    name: island.name(),
    area: listed_area(island.shore.area()),
    obstacle: breaker.obstacle(run, island),
    fate: island.fate,
    center: twists.point_of(island.shore.center),
    radius: F32(island.shore.squared_radii.max() else 0).sqrt(),
  }
}
