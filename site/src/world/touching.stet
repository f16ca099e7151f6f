// A touch on the tray, which chooses an island or drips ink.
part of world

// Chooses the island at a point, or else starts dripping the next of the palette's inks there.
// Returns true if it has begun a stroke of ink.
pub fn World.touch(edit self, at: Vec2) -> ignorable Bool {
  place = drips.place_under(@twist().after(at)) else return false
  touched = @run.islands.first_where(island => island.shore.encloses(place))?.id
  @chosen = touched.map(island => Choice { island })
  if @chosen is not none { return false }

  inks = palettes.inks(@pour.palette)
  @dropper = Dropper(inks[@strokes % inks.size], at)
  @strokes += 1
  true
}

pub fn World.release_island(edit self) { @chosen = none }

pub fn World.drag(edit self, to: Vec2) {
  if edit @dropper is some(dropper) { dropper.goal = to }
}

// A quick tap may be over before the next step, so this lets the last drop fall.
pub fn World.let_go(edit self) {
  @drip(0.0)
  @dropper = none
}

fn World.drip(edit self, seconds: F64) {
  unseen = @unseen_stir()
  if edit @dropper is some(dropper) {
    dropper.drip(edit @paint, @run.tray, unseen, F32(seconds))
    @painting += 1
    @degrees_untouched = 0
  }
}

// The part of the current stir that's still to be shown.
fn World.unseen_stir(self) -> Stir? {
  stir = (try @motion).move.stir
  degrees = F32(stir.degrees) * (1.0 - @twist().done)
  Stir { ..stir, degrees: degrees.round().to_int_clamped(0, stirs.most_degrees) }
}
