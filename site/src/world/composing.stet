// Changes to the routine, and fresh paint.
part of world

pub fn World.pour_afresh(edit self, take routine: Routine, pour: Pour) {
  (@pour, @poured) = (pour, pour.paint())
  @paint = @poured
  @painting += 1
  @restart(routine)
}

// Changes the routine. Adding or removing turntables carries on with the paint as it is, and any
// other change starts again from the pour.
pub fn World.compose(edit self, routine: Routine) {
  claim @run.routine == routine
  claim if routine.starts_with(old @run.routine) {
    @run.tray.cells == old @run.tray.cells
      and @run.tray.history == old @run.tray.history
      and @paint == old @paint
      and @run.islands == old @run.islands
  } else if routine == (old @run.routine).filter(turntable => routine.has(turntable)) {
    @has_carried_on(old self) and @chosen is none
  }

  // A Break is meant for the routine that it joined, so no island waits on one whose routine has
  // gone.
  claim routine.starts_with(old @run.routine) or @awaits_no_break()

  if routine == @run.routine { return }
  @composition += 1
  if routine.starts_with(@run.routine) {
    @add_turntables(routine[@run.routine.size..])
  } else if routine == @run.routine.filter(turntable => routine.has(turntable)) {
    @remove_all_but(routine)
  } else {
    @start_again_with(routine)
  }
}

fn World.add_turntables(edit self, added: [Turntable]) {
  @set_flow(:stirring)
  for turntable in added { @run.extend(turntable) }
}

fn World.remove_all_but(edit self, left: Routine) {
  proved require left == @run.routine.filter(turntable => left.has(turntable))

  while @run.routine.find_where(turntable => not left.has(turntable)) is some(index) {
    invariant left == @run.routine.filter(turntable => left.has(turntable))
    invariant @has_carried_on(old self)
      and (@run.routine == old @run.routine or (@chosen is none and @awaits_no_break()))

    @remove_turntable(Size(index))
  }
}

fn World.remove_turntable(edit self, index: Size) {
  claim @has_carried_on(old self) and @chosen is none and @awaits_no_break()
  claim @run.routine == (old @run.routine)[..index] + (old @run.routine)[index + 1..]

  (@chosen, @degrees_untouched) = (none, 0)
  label = @run.routine[index].label
  @run.remove(index)
  if edit @motion is some(motion) {
    // Its stir is still shown to the end, but not as that of a new turntable with the same letter.
    if motion.move.label == label { motion.move.label = none }
  } else {
    @repeats = @run.repeats()
  }
}

// This skips to the end of the first repeat, so that the paint follows a turntable while it's being
// dragged.
fn World.start_again_with(edit self, routine: Routine) {
  @restart(routine)
  for _ in routine { _ = @run.advance() }
  @repeats = @run.repeats()
}

fn World.restart(edit self, take routine: Routine) {
  @run.restart(routine)
  @arrangement += 1
  (@motion, @repeats, @rest_seconds, @degrees_untouched) = (none, 0, seconds_on_fresh_paint, 0)
  @chosen = none
  if @flow != :paused { @flow = :stirring }
}

// Whether the paint, the ink and the islands are as they were, and the tray goes on as it did.
spec fn World.has_carried_on(self, earlier: World) -> Bool {
  @run.tray == earlier.run.tray
    and @paint == earlier.paint
    and islands.are_alike(@run.islands, earlier.run.islands)
    and @flow == earlier.flow
    and @motion?.move.stir == earlier.motion?.move.stir
    and identical(@motion?.progress, earlier.motion?.progress)
}

spec fn World.awaits_no_break(self) -> Bool {
  every island in @run.islands { breaker.obstacle(@run, island) != :already_breaking }
}
