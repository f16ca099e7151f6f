import ../breaker
import ../gallery
import ../grid { Place }
import ../helpers/pieces { archipelago, four_winds, moon_and_tide, trefoil }
import ../helpers/stirring { run_at, run_of }
import ../routines { Turntable }
import ../runs { Run }
import ../stirs { Stir }

test "the curve that's drawn has only the island's own cells inside it" {
  var run = run_at(each(gallery.pieces), :repeats(6))
  expect not run.islands.is_empty()
  for island in run.islands {
    (curve, members) = (Curve.of(island.shore), Set.of(island.cluster.members))
    inside = grid.disc(island.shore.center, 120)
      .filter(place => curve.beyond(twists.point_of(place)) < 0.0)
    expect inside.all(place => members.has(place))
    expect (inside.size - island.shore.area()).abs() < 100
  }
}

// No radius is past the reach, so the curve can't be either.
fn places_inside(curve: Curve, center: Place) -> List<Place> {
  grid.disc(center, clusters.reach + 3).filter(place => curve.beyond(twists.point_of(place)) < 0.0)
}

type Radius = Int where 0 <= it <= clusters.reach * clusters.reach

// This is the step from the proofs, which are about `may_show`, to the shader's own formula.
test "whatever the shore, its curve takes in only what the shore may show" (
  center: Place,
  pattern: List<Radius>,
) {
  var shore = Shore { center, squared_radii: [0; sector_count] }
  for sector in 0..sector_count {
    shore.squared_radii[sector] = pattern.get(sector % (pattern.size + 1)) else 0
  }

  expect places_inside(Curve.of(shore), center).all(place => shore.may_show(place))
}

test "a lone spike of the shore shows only in its own sector and the two beside it" {
  var shore = Shore { center: grid.middle, squared_radii: [25; sector_count] }
  shore.squared_radii[each(0..sector_count)] = clusters.reach * clusters.reach
  inside = places_inside(Curve.of(shore), grid.middle)
  expect inside.size > 300 and inside.all(place => shore.may_show(place))
}

// Each outline, as it's drawn at rest, has only its island's cells, and none has another's.
pub fn expect_true_outlines(run: Run) {
  var is_outlined = List.filled(grid.cell_count, false)
  for island in run.islands {
    (outline, is_member) = (Outline.of(island, false), grid.marks_for(island.cluster.members))
    inside = places_inside(outline.after, island.shore.center)
    expect inside.all(place => is_member[place] == 1 and not is_outlined[place])
    expect (inside.size - island.shore.area()).abs() < 100
    for place in inside { is_outlined[place] = true }
  }
}

fn stir_and_check(edit run: Run, repeats: Size) {
  while run.repeats() < repeats {
    _ = run.advance()
    expect_true_outlines(run)
  }
}

test "the curves stay true through a Break, an added turntable and an unstir" {
  set_time_limit(5m)
  var run = run_of(each(archipelago, four_winds, trefoil))
  stir_and_check(edit run, 4)
  run.extend(Turntable { label: :g, stir: breaker.plan_for(run, run.islands[0]).stir })
  stir_and_check(edit run, 7)
  run.extend(Turntable { label: :h, stir: Stir { center: grid.middle, radius: 300, degrees: 40 } })
  stir_and_check(edit run, 10)
  expect not run.islands.is_empty()
  while run.retreat() is not none { expect_true_outlines(run) }
}

test "during a stir, an outline goes from the old curve to the new, and holds no other paint" {
  var run = run_at(moon_and_tide, :repeats(4))
  before = run.islands
  stir = (if each(true, false) { run.advance()?.stir } else { run.retreat()?.stir })
    else panic("no stir")
  expect before.size == 4 and run.islands.size == 4
  for k, island in run.islands {
    (outline, was, is_now) =
      (Outline.of(island, false), Curve.of(before[k].shore), Curve.of(island.shore))
    for progress in [F32(0.0), 0.3, 0.6, 1.0] {
      twist = Twist.of(stir, progress)
      points = grid.lattice(grid.middle, grid.tray_radius, 4).map(twists.point_of)
      inside = points.filter(at => outline.beyond(at, twist) < 0.0)
      expect inside.size * 16 > island.shore.area() / 2
      expect inside.all(
        at => (progress < 1.0 and was.beyond(twist.before(at)) < 0.0)
          or (progress > 0.0 and is_now.beyond(twist.after(at)) < 0.0)
      )
    }
  }
}
