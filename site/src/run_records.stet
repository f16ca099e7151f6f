// What's stored of a run, and the checks that let a stored one back in.
part of runs

// What's stored of a run. Where the cells are follows from the history.
pub data RunRecord {
  routine: Routine,
  history: List<Stir>,
  islands: List<IslandRecord>,
  repeat_ends: List<Size>,
  orphans: Set<Size> = Set(),
  survey_after: Size,
  found: Size,
  repeats_stirred: Size,
}

// No real count comes near this, and counting on from it can't overflow.
pub const largest_count = 1 << 48

pub fn Run.record(self) -> RunRecord {
  RunRecord {
    routine: @routine,
    history: @tray.history,
    islands: @islands.map(island => island.record()),
    repeat_ends: @turns.repeat_ends,
    orphans: @turns.orphans,
    survey_after: @survey_after,
    found: @found,
    repeats_stirred: @repeats_stirred,
  }
}

// Stirs a fresh tray as the record says. A record may hold anything, so this is none if it would
// break a rule.
pub fn Run.rebuilt(take rings: Rings, record: RunRecord) -> Run? {
  claim if result is some(run) { run.record() == record and run.tray.rings == rings }

  turns = try Turns.rebuilt(record.history.size, record.repeat_ends, record.orphans)
  if not (record.follows_its_routine(turns) and record.has_sound_counts()) { return none }
  Run {
    islands: try rebuilt_islands(rings, record.history, record.islands),
    tray: Tray.after(rings, record.history),
    routine: record.routine,
    turns,
    survey_after: record.survey_after,
    found: record.found,
    repeats_stirred: record.repeats_stirred,
  }
}

// A repeat's turns are the routine's first so many stirs, since the rest may have been added after
// it. The one that's under way has a turntable left to end it.
fn RunRecord.follows_its_routine(self, turns: Turns) -> Bool {
  stirs = routines.stirs_of(@routine)
  for repeat in 0..=turns.repeats() {
    if not stirs.starts_with(turns.in_repeat(repeat).map(at => @history[at])) { return false }
  }

  routines.has_distinct_labels(@routine) and not turns.is_repeat_over(@routine.size)
}

fn RunRecord.has_sound_counts(self) -> Bool {
  @islands.size <= surveys.most_islands
    and repeats_before_survey <= @survey_after <= @repeat_ends.size + repeats_before_survey
    and max(@found, @repeats_stirred) <= largest_count
    and @islands.all(
      island => island.id <= largest_count and (island.fated_at else 0) <= @repeats_stirred
    )
}

fn rebuilt_islands(rings: Rings, history: [Stir], records: [IslandRecord]) -> List<Island>? {
  claim if result is some(all) {
    are_distinct(all)
      and all.map(island => island.record()) == records
      and every island in all { island.cluster.is_intact(rings, history) }
  }

  var all = List<Island>()
  for record in records {
    is_taken = grid.marks_for(all.flat_map(other => other.cluster.members))
    if record.cluster.members.any(member => is_taken[member] == 1) { return none }
    if all.any(other => share_a_name(other.id, record.id)) { return none }
    if not record.cluster.has_stayed_together(rings, history) { return none }
    all.push(try Island.rebuilt(record))
  }

  all
}
