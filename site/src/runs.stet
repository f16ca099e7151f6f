// One run of a routine, from the pouring of the paint onward, and the islands that it has left.
import ./clusters { stays_intact, stays_intact_backward }
import ./grid { Place }
import ./islands { Fate, Island, IslandRecord, are_distinct, share_a_name }
import ./rings { Rings }
import ./routines { Label, Routine, Turntable }
import ./stirs { Stir, is_well_stirred }
import ./surveys
import ./tray { Tray }
import ./turns { Turns }

part run_records

// Any paint stays together for a little while, so islands aren't looked for before this.
pub const repeats_before_survey = 3

// Islands are next looked for once `survey_after` repeats are over, and the next gets the first
// free id from `found` on. `repeats_stirred` counts every repeat that has ended, even one that has
// since been unstirred.
pub type Run {
  pub readonly tray: Tray,
  pub readonly routine: Routine,
  pub readonly islands: List<Island> = [],
  turns: Turns = Turns(),
  survey_after: Size = repeats_before_survey,
  found: Size = 0,
  pub readonly repeats_stirred: Size = 0,
}
  // Every cell of an island has been close to its heart from the pour until now.
  claim every island in @islands { island.cluster.is_intact(@tray.rings, @tray.history) }
  claim are_distinct(@islands)
  claim @islands.size <= 12
  claim @survey_after >= repeats_before_survey
  claim @turns.stirs == @tray.history.size

// An island is only found at the end of the third repeat or a later one, if it's large enough and
// its heart is in well-stirred paint.
spec fn Run.could_find(self, island: Island) -> Bool {
  @turns.repeat_ends.size >= 3
    and @turns.repeat_ends.last() == @tray.history.size
    and island.shore.area() >= 1500
    and is_well_stirred(routines.stirs_of(@routine), island.cluster.heart)
}

pub fn Run.new(take rings: Rings, take routine: Routine) -> Run {
  Run { tray: Tray(rings), routine }
}

pub fn Run.repeats(self) -> Size { @turns.repeats() }

// The repeat after which islands will next be looked for, if the stirring just goes on.
pub fn Run.next_survey(self) -> Size? {
  if @repeats() < @survey_after { @survey_after } else { none }
}

pub fn Run.is_between_repeats(self) -> Bool { @turns.is_between_repeats() }

// The turntables that are still to twist in the current repeat, in order.
spec fn Run.waiting(self) -> [Turntable] { @routine[min(@turns.taken(), @routine.size)..] }

// Whether the repeat that was under way goes on with just these turntables. If there are none, it
// has ended and been counted, and the whole routine waits for the next.
spec fn Run.goes_on_with(self, earlier: Run, left: [Turntable]) -> Bool {
  ended = if left.is_empty() { 1 } else { 0 }
  @waiting() == (if left.is_empty() { @routine[..] } else { left })
    and @repeats() == earlier.repeats() + ended
    and @repeats_stirred == earlier.repeats_stirred + ended
}

// The stirs that are left in the current repeat.
pub fn Run.rest_of_repeat(self) -> List<Stir> { routines.stirs_of(@routine)[@turns.taken()..] }

pub fn Run.island(self, id: Size) -> read Island? {
  @islands.first_where(island => island.id == id)
}

pub fn Run.set_fate(edit self, id: Size, fate: Fate) {
  if @islands.find_where(island => island.id == id) is some(index) {
    @islands[index].set_fate(fate, @repeats_stirred)
  }
}

// Starts again with every cell at its home.
pub fn Run.restart(edit self, take routine: Routine) {
  @tray.reset()
  (@routine, @islands, @turns) = (routine, [], Turns())
  (@survey_after, @found) = (repeats_before_survey, 0)
}

// Adds a stir to the end of the routine, and carries on with the paint and the islands as they are.
pub fn Run.extend(edit self, turntable: Turntable) {
  claim @routine == old @routine + [turntable] and @turns.taken() == old @turns.taken()

  @routine.push(turntable)
  @survey_after = @repeats() + repeats_before_survey
}

// Takes a turntable out of the routine, and carries on with the paint and the islands as they are.
// It ends every red island's wait.
pub fn Run.remove(edit self, index: Size) {
  require index < @routine.size
  claim @tray == old @tray and islands.are_alike(@islands, old @islands)
  claim every island in @islands { island.waiting_since is none }
  claim @routine == (old @routine)[..index] + (old @routine)[index + 1..]
  claim @next_survey() == old @repeats() + 3

  // The others keep their turns, whether or not this one has had its own.
  spec place = index - old @turns.taken()
  spec waiting = (old self).waiting()
  claim if old @is_between_repeats() {
    @waiting() == @routine and @repeats() == old @repeats()
  } else {
    @goes_on_with(
      old self,
      if place < 0 { waiting } else { waiting[..place] + waiting[place + 1..] },
    )
  }

  @turns.remove(index)
  for edit island in @islands { island.end_wait() }
  @routine.remove(index)
  @survey_after = @repeats() + repeats_before_survey
  if @turns.is_repeat_over(@routine.size) { @finish_repeat() }
}

// An island that was worn away in the last repeat has been seen to go.
pub fn Run.has_worn_away(self, island: Island) -> Bool {
  @is_between_repeats() and island.is_speck()
}

// Paint that has been unstirred all the way is as good as fresh, so its islands are found anew,
// apart from those that the person has kept or doomed.
fn Run.is_about_to_forget(self, island: Island) -> Bool {
  claim if result and not (@tray.history.is_empty() and island.fate == :wild) {
    island.shore.area() < 600 and (@turns.repeat_ends.last() else 0) == @tray.history.size
  }

  @has_worn_away(island) or (@tray.history.is_empty() and island.fate == :wild)
}

fn Run.remembered_islands(self) -> List<Island> {
  claim are_distinct(result)

  @islands.filter(island => not @is_about_to_forget(island))
}

// A stir as it's made. It has no label if its turntable has been removed.
pub data Move { label: Label?, stir: Stir }

// Makes the routine's next stir, unless the routine is empty.
pub fn Run.advance(edit self) -> Move? {
  // Each turntable twists once in a repeat, in its order.
  spec due = (old self).waiting().first()
  claim result?.label == due?.label and result?.stir == due?.stir and @routine == old @routine
  claim if old @is_between_repeats() { (old self).waiting() == @routine }
  claim if result is some(move) {
    @tray.history == old @tray.history + [move.stir]
      and @goes_on_with(old self, (old self).waiting()[1..])
  } else {
    identical(self, old self)
  }

  claim every island in @islands {
    (@could_find(island) and (old self).next_survey() == @repeats())
      or any was in old @islands { was.id == island.id }
  }

  // Stirring never keeps or dooms an island.
  claim if every was in old @islands { was.fate == :wild } {
    every island in @islands { island.fate == :wild }
  }

  // An island is only dropped if it's worn away, or wild on fresh paint, and it keeps its fate.
  claim every was in old @islands {
    (old self).is_about_to_forget(was)
      or any island in @islands { island.id == was.id and island.fate == was.fate }
  }

  next: Turntable = try @routine.get(@turns.taken())

  @islands = @remembered_islands()

  // The same islands get the same names again, but a doomed one's mustn't pass straight to another.
  if @tray.history.is_empty() and @islands.all(island => island.fate != :doomed) { @found = 0 }

  prove every island in @islands {
    island.cluster.carried(@tray.rings, next.stir)
      .is_intact(@tray.rings, @tray.history + [next.stir])
  } by {
    stays_intact(island.cluster, @tray.rings, @tray.history, next.stir)
  }

  @islands = all_carried(@islands, @tray.rings, next.stir)
  @tray.stir(next.stir)
  @turns.take_next()
  if @turns.is_repeat_over(@routine.size) { @finish_repeat() }
  Move { label: next.label, stir: next.stir }
}

// Takes back the latest stir, unless the paint is fresh. The result has the opposite stir.
pub fn Run.retreat(edit self) -> Move? {
  claim every was in old @islands {
    any island in @islands { island.id == was.id and island.fate == was.fate }
  }

  opposite = try @tray.unstir()
  prove every island in @islands {
    island.cluster.carried(@tray.rings, opposite).is_intact(@tray.rings, @tray.history)
  } by {
    stays_intact_backward(island.cluster, @tray.rings, @tray.history, opposite.opposite())
  }

  @islands = all_carried(@islands, @tray.rings, opposite)
  position = @turns.take_back(@routine.size)
  label = position.map(index => @routine[index].label)

  // An island that was worn away may be whole again now.
  @survey_after = max(@repeats() + 1, repeats_before_survey)
  Move { label, stir: opposite }
}

// A stir never brings two cells to one place, so it can't make islands overlap.
fn all_carried(all: [Island], rings: Rings, stir: Stir) -> List<Island> {
  proved require are_distinct(all)
  claim are_distinct(result)

  all.map(island => island.carried(rings, stir))
}

fn Run.finish_repeat(edit self) {
  proved require not @is_between_repeats()
  claim every island in @islands {
    (old @islands).has(island) or (@could_find(island) and (old self).next_survey() == @repeats())
  }

  claim every island in old @islands { @islands.has(island) }
  claim every island in @islands { (old @islands).has(island) or island.fate == :wild }

  @turns.end_repeat()
  @repeats_stirred += 1
  if @repeats() == @survey_after {
    surveys.add_islands(edit @islands, edit @found, @tray, routines.stirs_of(@routine))
  }
}

pub fn Run.share_rings(edit self, other: Run) { @tray.share_rings(other.tray) }

// ## What follows for the outlines

// Take any two cells inside one outline. At the pour, and after each stir since, they were no more
// than 198 cells apart.
pub proof fn outlined_cells_stayed_together(
  run: Run,
  which: Size,
  a: Place,
  b: Place,
  stirs: Size,
) {
  require which < run.islands.size and stirs <= run.tray.history.size
  require run.islands[which].shore.may_show(a) and run.islands[which].shore.may_show(b)
  claim grid.squared_distance(run.tray.earlier_place(a, stirs), run.tray.earlier_place(b, stirs))
    <= 198 * 198

  heart = run.islands[which].cluster.heart
  clusters.was_close(run.tray.rings, run.tray.history, a, heart, stirs)
  clusters.was_close(run.tray.rings, run.tray.history, b, heart, stirs)
  clusters.close_to_one_cell(
    run.tray.earlier_place(a, stirs),
    run.tray.earlier_place(b, stirs),
    run.tray.earlier_place(heart, stirs),
  )
}

// No cell is ever inside two outlines.
pub proof fn outlines_never_overlap(run: Run, first: Size, second: Size, place: Place) {
  require first < second < run.islands.size
  claim not (run.islands[first].shore.may_show(place) and run.islands[second].shore.may_show(place))
}
