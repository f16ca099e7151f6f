// A red island's wait, during which it takes no other Break.
//
// A Break begins the wait, and it lasts for as long as that Break has to do its work. Keep ends it
// early. So does the removal of any turntable, since a Break is meant for the routine that it
// joined.
//
// Each `now` is a run's `repeats_stirred`, so unstirring never takes a repeat off a wait.
part of islands

// A Break has to destroy its island within this many repeats.
pub const repeats_to_break = 5

pub fn Island.is_waiting(self, now: Size) -> Bool {
  @waiting_since is some(began) and now - began < repeats_to_break
}

pub fn Island.set_fate(edit self, fate: Fate, now: Size) {
  @waiting_since = if fate == :doomed { now } else { none }
  if fate == :kept { @kept_at = now }
  @fate = fate
}

pub fn Island.end_wait(edit self) { @waiting_since = none }

// Whether these islands are the same in every way but their waits.
pub spec fn are_alike(all: [Island], others: [Island]) -> Bool {
  all.size == others.size and every k, island in all {
    Island { ..island, waiting_since: none } == Island { ..others[k], waiting_since: none }
  }
}
