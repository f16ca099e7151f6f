// Break, and its question about the kept islands that it would cost.
part of world

// Finds the stir that will break an island up, for the caller to add to the routine. If that would
// shorten a kept island's life, or there's no such stir, it holds still with a notice instead.
pub fn World.break(edit self, id: Size) -> Stir? {
  // A Break that's disabled does nothing, and any other goes ahead or says why not.
  claim if (old @run).island(id) is some(island) {
    if island.shore.area() < 600
        or old @run.routine.size >= 8
        or (island.fate == :doomed
          and island.waiting_since is some(broken_at)
          and old @run.repeats_stirred < broken_at + 5) {
      result is none and identical(self, old self)
    } else {
      result is not none or (@chosen?.island == id and @chosen?.notice is not none)
    }
  }

  // It only goes ahead if the other kept islands are spared. By World's claim, it only asks if not.
  claim if result is some(stir) {
    breaker.destroys(old @run, id, stir) and breaker.spares_others(old @run, id, stir)
  } else {
    @run == old @run
  }

  target = try @run.island(id)
  if breaker.obstacle(@run, target) is not none { return none }
  plan = breaker.plan(@run, target) else {
    @chosen = Choice { island: id, notice: :found_no_stir }
    return none
  }

  if not plan.casualties.is_empty() {
    @chosen = Choice { island: id, notice: :would_cost(plan) }
    return none
  }

  @run.set_fate(id, :doomed)
  @chosen = none
  plan.stir
}

// Goes ahead with the Break that was warned of.
pub fn World.break_anyway(edit self) -> Stir? {
  claim if result is some(stir) {
    old @chosen is some(asked) and breaker.destroys(old @run, asked.island, stir)
  }

  choice = try @chosen.take()
  :would_cost(plan) = (try choice.notice) else return none
  @run.set_fate(choice.island, :doomed)
  plan.stir
}
