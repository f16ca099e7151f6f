import codec
import random
import ./helpers/pieces { archipelago, four_winds, holm, two_spoons }
import ./helpers/stirring { pause_at, world_at, world_of }
import ./helpers/worlds { area_of, is_as_poured, meddle, remove, sample_world, worn_world }
import ./islands
import ./ring_layout
import ./routines
import ./sealing
import ./world { World }

// Another visit's world, once it has opened what this one stored.
fn reopened(left: World) -> World {
  var visit = world_of(two_spoons)
  visit.loops = left.loops
  record = sealing.unseal<MarblingRecord>(sealing.seal(left.record())) else panic("it's damaged")
  visit.bring_back(Marbling.rebuilt(visit.run.tray.rings, record) else panic("it was refused"))
  expect_alike(visit, left)
  visit
}

fn expect_alike(a: World, b: World) {
  expect a.run.tray.cells == b.run.tray.cells and a.paint == b.paint and a.record() == b.record()
  expect a.run.islands.map(island => island.shore) == b.run.islands.map(island => island.shore)
}

test "the sample comes back from storage, and stirs on and unstirs as it would have" {
  set_time_limit(3m)
  var back = reopened(sample_world())
  expect back.run.islands.size == 10 and back.repeats == 6 and back.paint != back.pour.paint()
  expect area_of(back, "Skerry") == 14_204 and area_of(back, "Holm") == 81

  pause_at(edit back, :stirs(24))
  expect area_of(back, "Key") == 2419
  pause_at(edit back, :stirs(28))
  expect back.run.islands.size == 8
  expect area_of(back, "Skerry") == 13_756 and area_of(back, "Key") == 1943

  pause_at(edit back, :stirs(0))
  expect is_as_poured(back)
}

test "islands come back with the wear of stirs that have since been taken back" {
  set_time_limit(3m)
  back = reopened(worn_world())
  expect area_of(back, "Skerry") == 14_195 and area_of(back, "Tombolo") == 1300
}

test "a marbling of 1,000 stirs comes back, and one of 1,001 is refused" {
  set_time_limit(10m)
  var left = world_at(archipelago, :stirs(1000))
  back = reopened(left)
  expect back.repeats == 333 and back.run.islands.size == 1 and area_of(back, "Skerry") == 6732

  var without_a = copy left
  remove(edit without_a, :a)
  expect reopened(without_a).run.rest_of_repeat().size == 2

  pause_at(edit left, :stirs(1001))
  expect Marbling.rebuilt(left.run.tray.rings, left.record()) is none
}

test "whatever a person did, their marbling comes back, and goes on just as it would have" {
  set_time_limit(10m)
  (piece, seed) = each((archipelago, 4), (four_winds, 5), (two_spoons, 6))
  var left = world_of(piece)
  var rng = random.new(seed)
  left.loops = false
  for _ in 0..6 {
    var back = reopened(left), same_rng = copy rng
    pause_at(edit left, :stirs(left.run.tray.history.size))
    for _ in 0..12 {
      meddle(edit left, edit rng)
      meddle(edit back, edit same_rng)
    }

    expect_alike(back, left)
  }
}

test "a marbling comes back with the stirs of removed turntables, and goes on without them" {
  set_time_limit(3m)
  var left = sample_world()
  pause_at(edit left, :stirs(22))
  for label in [routines.Label.a, :d] { remove(edit left, label) }
  var back = reopened(left)
  for stirs in [27, 17, 21] {
    pause_at(edit left, :stirs(stirs))
    pause_at(edit back, :stirs(stirs))
    expect_alike(back, left)
  }

  for label in [routines.Label.b, :c] { remove(edit left, label) }
  back = reopened(left)
  pause_at(edit back, :stirs(0))
  expect is_as_poured(back) and back.repeats == 0
}

test "a marbling with no turntables comes back" {
  expect reopened(World([], archipelago.pour)).run.routine.is_empty()
}

// The version before turntables could be removed wrote this. It's Archipelago after eight stirs,
// with a fourth turntable that was added in the second repeat.
const older_record = [
  "02d0eaa5840b0f462f0764e5b1834c161486e9ecc03aa9c0e9c800824d3bf090404087221d601f1e20ac56355a",
  "0ac9aecb420307000460a402b75c6ae184992908410941baed011ac0210619be01184bc020cd84992908410941",
  "baed011ac0b60218c31869c0e9ca84992908410941baed011ac08c0918c31869c05eca84992908410941baed01",
  "1a66210619630118f0c07fc502a804992908410941baed011ac0210619be01184b011ac0b60218c31869011ac0",
  "8c0918c31869011ac0210619be01184b011ac0b60218c31869011ac08c0918c31869011a66210619630118f001",
  "1ac0210619be01184b00",
]

test "a marbling that an older version stored still comes back" {
  sealed = codec.from_hex(older_record.join("")) else panic("that isn't hex")
  record = sealing.unseal<MarblingRecord>(sealed) else panic("it's damaged")
  var back = Marbling.rebuilt(ring_layout.even_rings(), record) else panic("it was refused")
  expect back.run.repeats() == 2 and back.run.tray.history.size == 8
  back.run.remove(1)
  expect back.run.advance()?.label == :c and back.run.advance()?.label == :d
  expect back.run.repeats() == 3
}

// The version before a removal ended a red island's wait wrote this. It's Archipelago after four
// repeats, with Holm just broken. To keep it short, Holm has only its heart, and the rest are gone.
const record_with_a_wait = [
  "3631fdb9840b0f462f0764e5b1834c161486e9ecc03aa9c0e9c800824d3bf090404088221d601f1e20ac56355a",
  "88780ac9aecb440306090c0b03a1046f317549d85d8cf804c0c9710182492bf27f1aa37303ea01a3730300a302",
  "b75c6ae184992908410941baed011ac0210619be01184bc020cd84992908410941baed011ac0b60218c31869c0",
  "e9ca84992908410941baed011ac08c0918c31869c05eca6004ac04992908410941baed011ac0210619be01184b",
  "011ac0b60218c31869011ac08c0918c31869011ac0210619be01184b011ac0b60218c31869011ac08c0918c318",
  "69011ac0210619be01184b011ac0b60218c31869011ac08c0918c31869011ac0210619be01184b011ac0b60218",
  "c31869011ac08c0918c3186900",
]

test "a red island that an older version stored is still waiting" {
  sealed = codec.from_hex(record_with_a_wait.join("")) else panic("that isn't hex")
  record = sealing.unseal<MarblingRecord>(sealed) else panic("it's damaged")
  back = Marbling.rebuilt(ring_layout.even_rings(), record) else panic("it was refused")
  expect back.run.island(holm)?.fate == :doomed and back.run.island(holm)?.waiting_since == 4
}

const forgeries = 20

fn forge(edit run: RunRecord, forgery: Int) {
  first = copy run.islands[0]
  match forgery {
    // A cell that's near the heart now, but hasn't always been.
    0 => run.islands[1].cluster.members.push(grid.slid(run.islands[1].cluster.heart, 0, 60))
    1 => run.islands[0].cluster.members.retain(member => member != first.cluster.heart)
    2 => run.islands.push(islands.IslandRecord { ..first, id: 15 })
    3 => run.islands[1].id = first.id + 20
    4 => run.islands[0].fated_at = run.repeats_stirred + 1
    5 => run.islands[0].id = Size.largest()
    6 => run.history[3] = run.history[3].opposite()
    7 => run.history.truncate(19)
    8 => run.routine.clear()
    9 => run.routine[1].label = :a
    10 => run.routine[0].stir.degrees = 80
    11 => _ = run.repeat_ends.pop()
    12 => run.repeat_ends.push(20)
    13 => run.repeat_ends.reverse()
    14 => run.survey_after = 2
    15 => run.found = Size.largest()
    16 => run.orphans.add(20)
    17 => run.orphans.add(0)

    // A repeat that's under way, with no turntable left to end it.
    18 => {
      (run.routine, run.orphans) = ([], Set.of(List.filled_by(20, at => Size(at))))
      _ = run.repeat_ends.pop()
    }
    else => run.repeats_stirred = Size.largest()
  }
}

test "a record that would break a rule of the tray is refused" {
  set_time_limit(3m)
  honest = sample_world()
  for forgery in 0..forgeries {
    var record = honest.record()
    forge(edit record.run, forgery)
    expect Marbling.rebuilt(honest.run.tray.rings, record) is none
  }
}

test "islands that are stored with some other routine's stirs are refused" {
  set_time_limit(3m)
  spoons = world_at(two_spoons, :repeats(4))
  var record = spoons.record()
  record.run.islands = sample_world().record().run.islands
  expect Marbling.rebuilt(spoons.run.tray.rings, record) is none
}

test "any record that's let in can be stirred on, and unstirred until every cell is home" {
  set_time_limit(5m)
  var visit = world_at(archipelago, :stirs(0)), rng = random.new(1), let_in = 0
  (fresh, whole) = (visit.record(), copy visit.run.routine)
  for _ in 0..3000 {
    var record = copy fresh
    record.run.routine = whole[..rng.below(4)].list()
    for _ in 0..rng.below(6) {
      record.run.history.push(whole[rng.below(3) * rng.below(2)].stir)
    }

    for _ in 0..rng.below(3) { record.run.repeat_ends.push(Size(rng.below(6))) }
    for _ in 0..rng.below(3) * rng.below(2) { record.run.orphans.add(Size(rng.below(6))) }
    if record.run.history.is_empty() and rng.below(20) > 0 { continue }
    var opened = Marbling.rebuilt(visit.run.tray.rings, record) else continue
    for _ in 0..rng.below(4) { _ = opened.run.advance() }
    if rng.below(2) == 0 and not opened.run.routine.is_empty() { opened.run.remove(0) }
    visit.bring_back(opened)
    pause_at(edit visit, :stirs(0))
    expect is_as_poured(visit) and visit.repeats == 0
    let_in += 1
  }

  expect let_in >= 50
}
