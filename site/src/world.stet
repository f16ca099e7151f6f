// The world: a run of a routine, the paint that it stirs, and the pace at which that's shown.
import shading { Vec2 }
import ./breaker { Plan }
import ./drips { Dropper }
import ./grid { Place }
import ./islands { Fate, Island }
import ./marblings { Ink, Marbling, MarblingRecord }
import ./palettes
import ./pours { Pour }
import ./ring_layout
import ./routines { Routine, Turntable }
import ./runs { Move, Run }
import ./sealing
import ./shelf { Cast, Shelf, Stand }
import ./stirs { Stir }
import ./twists { Twist }

const seconds_on_fresh_paint = 1.5
const seconds_before_ebb = 3.0

// After this much twisting the threads are as fine as they can get, so a world that loops turns
// back. It also waits for enough repeats to show the islands.
const degrees_before_ebb = 3900
const repeats_before_ebb = 6

// Unstirring and ebbing both go back to the pour. An ebb is the world's own idea, and it starts
// stirring again when it gets there.
pub type Flow = stirring | paused | unstirring | ebbing

pub table Pace | label: Str | rate: F64 {
  slow         | "Slow"     | 0.4
  steady       | "Steady"   | 1.0
  brisk        | "Brisk"    | 3.0
}

// The tray already has this stir's result. `progress` runs from 0.0 to 1.0 while it's shown.
pub data Motion { move: Move, seconds: F64, progress: F64 = 0.0 }

// Why nothing has been done with an island yet. A Break that would cost kept islands awaits a yes,
// and so does a Keep that would replace an ornament.
pub type Notice = would_cost(Plan) | would_replace(Stand) | found_no_stir

pub data Choice { island: Size, notice: Notice? = none }

pub type World {
  pub readonly run: Run,
  pub readonly pour: Pour,

  // Each cell's packed paint, listed by the cell's home, as it is now and as it was poured.
  pub readonly paint: List<u32>,
  poured: List<u32>,
  pub readonly shelf: Shelf = Shelf(),
  pub readonly flow: Flow = :stirring,
  pub readonly motion: Motion? = none,

  // The repeats that have been shown to their end, which the run can be one ahead of.
  pub readonly repeats: Size = 0,

  // These count the changes to the tray's cells and to their paint, so that a picture can tell when
  // it's out of date.
  pub readonly arrangement: Int = 0,
  pub readonly painting: Int = 0,

  // This counts the changes to the routine. One turntable may take another's place and look the
  // same.
  composition: Int = 0,

  // The island that has been touched. No stir starts while there is one.
  pub readonly chosen: Choice? = none,
  pub pace: Pace = :steady,
  pub loops: Bool = true,
  rest_seconds: F64 = seconds_on_fresh_paint,

  // How far the turntables have twisted since the person last did anything.
  pub readonly degrees_untouched: Size = 0,
  dropper: Dropper? = none,
  strokes: Size = 0,
}
  claim @poured == @pour.paint()
  // An ornament stays as it was cast, and nothing takes it off its stand unasked.
  claim every method except [replace_ornament, make_ornament, follow_storage] {
    @shelf.still_has(old @shelf, none)
  }
  // A plan that awaits a yes is never out of date.
  claim if @chosen is some(choice) and choice.notice is some(:would_cost(plan)) {
    breaker.destroys(@run, choice.island, plan.stir)
      and not breaker.spares_others(@run, choice.island, plan.stir)
  }
  // Nor is a question about an ornament.
  claim if @chosen is some(choice) and choice.notice is some(:would_replace(stand)) {
    @shelf.next_to_go() == stand
      and @run.island(choice.island) is some(island)
      and not island.is_speck()
  }

pub fn World.new(take routine: Routine, pour: Pour) -> World {
  poured = pour.paint()
  World { run: Run(ring_layout.even_rings(), routine), pour, paint: poured, poured }
}

// If a stir is under way, this is as that stir will leave it.
pub fn World.marbling(self) -> Marbling {
  Marbling { run: @run, pour: @pour, ink: Ink.between(@poured, @paint), strokes: @strokes }
}

// The same marbling, as it's stored.
pub fn World.record(self) -> MarblingRecord {
  MarblingRecord {
    run: @run.record(),
    pour: @pour,
    ink: Ink.between(@poured, @paint),
    strokes: @strokes,
  }
}

// This changes whenever the marbling does, and is much quicker to compare.
pub data Version { arrangement: Int, painting: Int, composition: Int, fates: List<Fate> }

pub fn World.version(self) -> Version {
  Version {
    arrangement: @arrangement,
    painting: @painting,
    composition: @composition,
    fates: @run.islands.map(island => island.fate),
  }
}

pub fn World.twist(self) -> Twist {
  motion = @motion else return twists.at_rest
  Twist.of(motion.move.stir, F32(motion.progress))
}

// The tray's cells as they were when the current motion began.
pub fn World.cells_before_motion(self) -> List<Place> {
  motion = @motion else return @run.tray.cells
  @run.tray.rings.rearranged(motion.move.stir.opposite(), @run.tray.cells)
}

// ## What a person can do

// Puts off the next ebb.
pub fn World.notice_person(edit self) { @degrees_untouched = 0 }

// A stir that's under way always finishes first.
pub fn World.set_flow(edit self, flow: Flow) {
  (@flow, @chosen, @rest_seconds, @degrees_untouched) = (flow, none, 0.0, 0)
}

pub fn World.pour_afresh(edit self, take routine: Routine, pour: Pour) {
  (@pour, @poured) = (pour, pour.paint())
  @paint = @poured
  @painting += 1
  @restart(routine)
}

// Puts a marbling on the tray, paused, and ends any stroke of ink.
pub fn World.bring_back(edit self, take marbling: Marbling) {
  claim @flow == :paused and @motion is none and @chosen is none

  marbling.run.share_rings(@run)
  Marbling { run, pour, ink, strokes } = take marbling
  @set_flow(:paused)
  if pour != @pour { (@pour, @poured) = (pour, pour.paint()) }
  (@run, @paint, @strokes) = (run, ink.over(@poured), strokes)
  (@motion, @repeats, @dropper) = (none, @run.repeats(), none)
  @arrangement += 1
  @painting += 1
}

// Changes the routine. Adding or removing turntables carries on with the paint as it is, and any
// other change starts again from the pour.
pub fn World.compose(edit self, routine: Routine) {
  claim @run.routine == routine
  claim if routine.starts_with(old @run.routine) {
    @run.tray.cells == old @run.tray.cells
      and @run.tray.history == old @run.tray.history
      and @paint == old @paint
      and @run.islands == old @run.islands
  } else if routine == (old @run.routine).filter(turntable => routine.has(turntable)) {
    @has_carried_on(old self) and @chosen is none
  }

  // A Break is meant for the routine that it joined, so no island waits on one whose routine has
  // gone.
  claim routine.starts_with(old @run.routine) or @awaits_no_break()

  if routine == @run.routine { return }
  @composition += 1
  if routine.starts_with(@run.routine) {
    @add_turntables(routine[@run.routine.size..])
  } else if routine == @run.routine.filter(turntable => routine.has(turntable)) {
    @remove_all_but(routine)
  } else {
    @start_again_with(routine)
  }
}

fn World.add_turntables(edit self, added: [Turntable]) {
  @set_flow(:stirring)
  for turntable in added { @run.extend(turntable) }
}

fn World.remove_all_but(edit self, left: Routine) {
  proved require left == @run.routine.filter(turntable => left.has(turntable))

  while @run.routine.find_where(turntable => not left.has(turntable)) is some(index) {
    invariant left == @run.routine.filter(turntable => left.has(turntable))
    invariant @has_carried_on(old self)
      and (@run.routine == old @run.routine or (@chosen is none and @awaits_no_break()))

    @remove_turntable(Size(index))
  }
}

fn World.remove_turntable(edit self, index: Size) {
  claim @has_carried_on(old self) and @chosen is none and @awaits_no_break()
  claim @run.routine == (old @run.routine)[..index] + (old @run.routine)[index + 1..]

  (@chosen, @degrees_untouched) = (none, 0)
  label = @run.routine[index].label
  @run.remove(index)
  if edit @motion is some(motion) {
    // Its stir is still shown to the end, but not as that of a new turntable with the same letter.
    if motion.move.label == label { motion.move.label = none }
  } else {
    @repeats = @run.repeats()
  }
}

// This skips to the end of the first repeat, so that the paint follows a turntable while it's being
// dragged.
fn World.start_again_with(edit self, routine: Routine) {
  @restart(routine)
  for _ in routine { _ = @run.advance() }
  @repeats = @run.repeats()
}

// Whether the paint, the ink and the islands are as they were, and the tray goes on as it did.
spec fn World.has_carried_on(self, earlier: World) -> Bool {
  @run.tray == earlier.run.tray
    and @paint == earlier.paint
    and islands.are_alike(@run.islands, earlier.run.islands)
    and @flow == earlier.flow
    and @motion?.move.stir == earlier.motion?.move.stir
    and identical(@motion?.progress, earlier.motion?.progress)
}

spec fn World.awaits_no_break(self) -> Bool {
  every island in @run.islands { breaker.obstacle(@run, island) != :already_breaking }
}

fn World.restart(edit self, take routine: Routine) {
  @run.restart(routine)
  @arrangement += 1
  (@motion, @repeats, @rest_seconds, @degrees_untouched) = (none, 0, seconds_on_fresh_paint, 0)
  @chosen = none
  if @flow != :paused { @flow = :stirring }
}

// Finds the stir that will break an island up, for the caller to add to the routine. If that would
// shorten a kept island's life, or there's no such stir, it holds still with a notice instead.
pub fn World.break(edit self, id: Size) -> Stir? {
  // A Break that's disabled does nothing, and any other goes ahead or says why not.
  claim if (old @run).island(id) is some(island) {
    if island.shore.area() < 600
        or old @run.routine.size >= 8
        or (island.fate == :doomed
          and island.waiting_since is some(broken_at)
          and old @run.repeats_stirred < broken_at + 5) {
      result is none and identical(self, old self)
    } else {
      result is not none or (@chosen?.island == id and @chosen?.notice is not none)
    }
  }

  // It only goes ahead if the other kept islands are spared. By World's claim, it only asks if not.
  claim if result is some(stir) {
    breaker.destroys(old @run, id, stir) and breaker.spares_others(old @run, id, stir)
  } else {
    @run == old @run
  }

  target = try @run.island(id)
  if breaker.obstacle(@run, target) is not none { return none }
  plan = breaker.plan(@run, target) else {
    @chosen = Choice { island: id, notice: :found_no_stir }
    return none
  }

  if not plan.casualties.is_empty() {
    @chosen = Choice { island: id, notice: :would_cost(plan) }
    return none
  }

  @run.set_fate(id, :doomed)
  @chosen = none
  plan.stir
}

// Goes ahead with the Break that was warned of.
pub fn World.break_anyway(edit self) -> Stir? {
  claim if result is some(stir) {
    old @chosen is some(asked) and breaker.destroys(old @run, asked.island, stir)
  }

  choice = try @chosen.take()
  :would_cost(plan) = (try choice.notice) else return none
  @run.set_fate(choice.island, :doomed)
  plan.stir
}

// Makes an ornament of an island. If every stand is taken, it holds still and asks instead.
pub fn World.keep(edit self, id: Size) {
  claim if (old @run).island(id) is some(island)
      and island.fate != :kept
      and island.shore.area() >= 600 {
    if (old @shelf).next_to_go() is none {
      @has_just_cast(island, old @shelf)
    } else {
      identical(@shelf, old @shelf)
        and @run == old @run
        and @chosen?.island == id
        and @chosen?.notice is some(:would_replace(_))
    }
  } else {
    identical(@shelf, old @shelf)
  }

  island = @run.island(id) else return
  if island.fate == :kept or island.is_speck() { return }
  if @shelf.next_to_go() is some(stand) {
    @chosen = Choice { island: id, notice: :would_replace(stand) }
  } else {
    @make_ornament(id)
  }
}

// Goes ahead with the Keep that asked. A yes names its stand, so it can't answer a later question.
pub fn World.replace_ornament(edit self, stand: Stand) {
  claim @shelf.still_has(old @shelf, stand)
  claim if old @chosen is some(asked) and asked.notice == :would_replace(stand) {
    (old @run).island(asked.island) is some(island)
      and @has_just_cast(island, old @shelf)
      and @chosen is none
  } else {
    identical(self, old self)
  }

  choice = @chosen else return
  if choice.notice == :would_replace(stand) { @make_ornament(choice.island) }
}

// Puts a cast of an island on the shelf, and marks the island as one to spare.
fn World.make_ornament(edit self, id: Size) {
  proved require @run.island(id) is some(found) and not found.is_speck()

  island = @run.island(id) else panic("the island has gone")
  @shelf.add(Cast.of(island, @repeats, @run.tray, @paint, serial: @shelf.next_serial()))
  @run.set_fate(id, :kept)
  @chosen = none
}

// Whether the shelf has a true copy of the island as its newest ornament, and no other change.
spec fn World.has_just_cast(self, island: Island, earlier: Shelf) -> Bool {
  @shelf.cast_on(earlier.next_stand()) is some(cast)
    and cast.is_copy_of(island, @run.tray, @paint)
    and cast.serial == earlier.next_serial()
    and every stand: Stand {
      stand == earlier.next_stand() or @shelf.cast_on(stand) == earlier.cast_on(stand)
    }
}

// Takes in an ornament from storage, and withdraws a question that it puts out of date.
pub fn World.follow_storage(edit self, stand: Stand, take cast: Cast) {
  // So a yes can only be for the very ornament that was asked about.
  claim if @chosen?.notice is some(:would_replace(asked)) {
    @chosen == old @chosen and @shelf.cast_on(asked) == (old @shelf).cast_on(asked)
  }

  changes = @shelf.changes
  @shelf.follow_storage(stand, cast)
  if @shelf.changes != changes and @chosen?.notice is some(:would_replace(asked)) {
    if asked == stand or @shelf.next_to_go() != asked { @chosen = none }
  }
}

pub fn World.note_stored(edit self, stand: Stand) { @shelf.note_stored(stand) }

pub fn World.release_island(edit self) { @chosen = none }

// Chooses the island at a point, or else starts dripping the next of the palette's inks there.
// Returns true if it has begun a stroke of ink.
pub fn World.touch(edit self, at: Vec2) -> ignorable Bool {
  place = drips.place_under(@twist().after(at)) else return false
  touched = @run.islands.first_where(island => island.shore.encloses(place))?.id
  @chosen = touched.map(island => Choice { island })
  if @chosen is not none { return false }

  inks = palettes.inks(@pour.palette)
  @dropper = Dropper(inks[@strokes % inks.size], at)
  @strokes += 1
  true
}

pub fn World.drag(edit self, to: Vec2) {
  if edit @dropper is some(dropper) { dropper.goal = to }
}

// A quick tap may be over before the next step, so this lets the last drop fall.
pub fn World.let_go(edit self) {
  @drip(0.0)
  @dropper = none
}

fn World.drip(edit self, seconds: F64) {
  unseen = @unseen_stir()
  if edit @dropper is some(dropper) {
    dropper.drip(edit @paint, @run.tray, unseen, F32(seconds))
    @painting += 1
    @degrees_untouched = 0
  }
}

// The part of the current stir that's still to be shown.
fn World.unseen_stir(self) -> Stir? {
  stir = (try @motion).move.stir
  degrees = F32(stir.degrees) * (1.0 - @twist().done)
  Stir { ..stir, degrees: degrees.round().to_int_clamped(0, stirs.most_degrees) }
}

// ## Time

// Returns true if an ebb has just brought the paint back to how it was poured.
pub fn World.step(edit self, seconds: F64) -> ignorable Bool {
  claim if result or @flow == :ebbing { @loops }

  // With no turntables, nothing would stir the paint again after an ebb.
  if @flow == :ebbing and (not @loops or @run.routine.is_empty()) { @flow = :stirring }
  @shelf.step(seconds)
  @drip(seconds)
  if edit @motion is some(motion) {
    // Working out a stir can hold up a frame, and the paint mustn't jump to make up for that.
    shown = if motion.progress == 0.0 { min(seconds, 0.02) } else { seconds }
    motion.progress += shown * @pace.rate / motion.seconds
    if motion.progress < 1.0 { return false }
    (@motion, @repeats) = (none, @run.repeats())
  }

  @rest_seconds = max(@rest_seconds - seconds, 0.0)
  if @rest_seconds > 0.0 or @flow == :paused or @chosen is not none { return false }
  if @flow == :stirring {
    @go_forward()
    return false
  }

  @go_back()
}

fn World.go_forward(edit self) {
  proved require @chosen is none

  if @loops and @is_spent() and @run.is_between_repeats() {
    (@flow, @rest_seconds) = (:ebbing, seconds_before_ebb)
  } else if @run.advance() is some(move) {
    @degrees_untouched += move.stir.degrees
    @show(move, 1.0)
  }
}

fn World.is_spent(self) -> Bool {
  one_repeat = @run.routine.sum(turntable => turntable.stir.degrees)
  @degrees_untouched >= max(degrees_before_ebb, repeats_before_ebb * one_repeat)
}

fn World.go_back(edit self) -> Bool {
  proved require @chosen is none

  if @run.retreat() is some(move) {
    // It hurries through the fine threads, and slows down as the pattern comes back.
    @show(move, min(1.2 + F64(@run.tray.history.size) * 0.15, 4.0))
    return false
  }

  was_ebbing = @flow == :ebbing
  @set_flow(if was_ebbing { :stirring } else { :paused })
  @rest_seconds = seconds_before_ebb
  was_ebbing
}

fn World.show(edit self, move: Move, haste: F64) {
  @motion = Motion { move, seconds: (0.6 + F64(move.stir.degrees) / 200.0) / haste }
  @arrangement += 1
}

// ## A marbling that comes back is the one that was left

// Whether two worlds have the same paint in the same places and the same islands, and all else that
// decides how they stir, unstir and drip.
spec fn World.has_marbling_of(self, other: World) -> Bool {
  @run.record() == other.run.record()
    and @run.tray.cells == other.run.tray.cells
    and (every k, island in @run.islands { island.shore == other.run.islands[k].shore })
    and (@pour, @paint, @strokes) == (other.pour, other.paint, other.strokes)
}

// Undo and Redo do this, whatever has become of the world in between.
pub fn comes_back_from_memory(left: World, edit later: World) {
  claim later.has_marbling_of(left) and later.run == left.run

  later.bring_back(left.marbling())
}

// A reload and the album do this. It returns false if the record is refused.
pub fn comes_back_from_storage(left: World, edit later: World) -> Bool {
  claim if result { later.has_marbling_of(left) }

  record = sealing.unseal<MarblingRecord>(sealing.seal(left.record())) else return false
  later.bring_back(Marbling.rebuilt(left.run.tray.rings, record) else return false)
  true
}
