// Whose turn it is, as a routine repeats and its turntables come and go.
//
// A stir is known here by its position in the tray's history. It's an orphan if its turntable has
// been removed, and otherwise it's a turn. A repeat's turns are those of the routine's first so
// many turntables, in order, so the number of turns that it has had says who's next.

// `stirs` is the size of the history, and `repeat_ends` has its size at the end of each repeat. The
// repeats needn't be equally long, since turntables can be added and removed along the way.
pub type Turns {
  pub readonly stirs: Size = 0,
  pub readonly repeat_ends: List<Size> = [],
  pub readonly orphans: Set<Size> = Set(),
}
  claim are_ends_of(@repeat_ends, @stirs)
  claim every at in @orphans { at < @stirs }

spec fn are_ends_of(ends: [Size], stirs: Size) -> Bool {
  every k, end in ends {
    end <= stirs and every j in 0..k { ends[j] < end }
  }
}

pub fn Turns.new() -> Turns { Turns {} }

// This is none if the repeats' ends are out of order, or anything is past the end of the history.
pub fn Turns.rebuilt(stirs: Size, repeat_ends: [Size], orphans: Set<Size>) -> Turns? {
  var previous: Size = 0
  for end in repeat_ends {
    if not (previous < end <= stirs) { return none }
    previous = end
  }

  if orphans.any(at => at >= stirs) { return none }
  Turns { stirs, repeat_ends, orphans }
}

// ## Where things stand

// How many repeats have ended. They're numbered from 0, so this is also the current one's number.
pub fn Turns.repeats(self) -> Size { @repeat_ends.size }

fn Turns.start_of(self, repeat: Size) -> Size {
  if repeat == 0 { 0 } else { @repeat_ends[repeat - 1] }
}

fn Turns.end_of(self, repeat: Size) -> Size {
  if repeat == @repeats() { @stirs } else { @repeat_ends[repeat] }
}

// The positions in the history of a repeat's turns, which are in the routine's order.
pub fn Turns.in_repeat(self, repeat: Size) -> List<Size> {
  require repeat <= @repeats()
  claim result.size == count_turns(@orphans, @start_of(repeat), @end_of(repeat))
  claim every at in result {
    @start_of(repeat) <= at < @end_of(repeat) and not @orphans.has(at)
  }

  var turns = List<Size>()
  for at in @start_of(repeat)..@end_of(repeat) {
    if not @orphans.has(at) { turns.push(at) }
  }

  turns
}

// How many turntables have had their turn in the current repeat. That's also the position in the
// routine of the one that's next.
pub fn Turns.taken(self) -> Size { @in_repeat(@repeats()).size }

pub fn Turns.is_between_repeats(self) -> Bool { @start_of(@repeats()) == @stirs }

// Whether the current repeat has had a stir, and none of so many turntables is left to twist.
pub fn Turns.is_repeat_over(self, turntables: Size) -> Bool {
  not @is_between_repeats() and @taken() >= turntables
}

// ## Changes

pub fn Turns.take_next(edit self) {
  claim @taken() == old @taken() + 1

  @stirs += 1
}

pub fn Turns.end_repeat(edit self) {
  proved require not @is_between_repeats()

  @repeat_ends.push(@stirs)
}

// Takes back the latest stir. It gives the position of its turntable in a routine of so many, or
// none for an orphan.
pub fn Turns.take_back(edit self, turntables: Size) -> Size? {
  require @stirs > 0

  if @is_between_repeats() { _ = @repeat_ends.pop() }
  @stirs -= 1
  was_orphan = @orphans.swap_remove(@stirs)
  position: Size? = if was_orphan { none } else { @taken() }

  // Taking back an orphan may leave no turntable to twist, and then the repeat stays ended.
  if @is_repeat_over(turntables) { @end_repeat() }
  position
}

// Makes orphans of the turns of the turntable at this position, which is leaving the routine.
pub fn Turns.remove(edit self, position: Size) {
  // The current repeat only loses a turn if that turntable has had its own.
  spec start = old @start_of(@repeats())
  spec taken = count_turns(old @orphans, start, old @stirs)
  spec lost = if position < taken { 1 } else { 0 }
  claim count_turns(@orphans, start, @stirs) == taken - lost

  for repeat in 0..=@repeats() {
    invariant count_turns(@orphans, start, @stirs)
      == taken - (if repeat > @repeats() { lost } else { 0 })

    spec before = @orphans
    turn = @in_repeat(repeat).get(position)
    if turn is some(at) { @orphans.add(at) }
    proof recount(before, @orphans, start, @stirs, turn)
  }
}

// ## For the proofs

spec fn count_turns(orphans: Set<Size>, start: Size, end: Size) -> Int {
  claim result >= 0

  if end <= start { return 0 }
  count_turns(orphans, start, end - 1) + (if orphans.has(end - 1) { 0 } else { 1 })
}

// A new orphan in a stretch takes one turn off it, and those outside it make no difference.
proof fn recount(before: Set<Size>, after: Set<Size>, start: Size, end: Size, new: Size?) {
  require every at in start..end { after.has(at) == (before.has(at) or at == new) }
  claim count_turns(before, start, end) - count_turns(after, start, end)
    == (if new is some(at) and start <= at < end and not before.has(at) { 1 } else { 0 })

  if end > start { recount(before, after, start, end - 1, new) }
}
