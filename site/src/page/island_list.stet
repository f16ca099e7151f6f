// The islands that are outlined now, and what can be done with each.
import icons { Icon }
import ../breaker { Obstacle }
import ../stirs
import ./reports { Sighting }
import ./session
import ./studio

pub view IslandList() {
  live sightings = session.report.islands

  <section aria-label="Islands">
    <h2>
      {
        if @sightings.is_empty() {
          "No islands"
        } else {
          @sightings.size.with_noun("island", "islands")
        }
      }
    </h2>
    <p class="muted advice">
      if not @sightings.is_empty() {
        "Each has stayed together ever since the pour. Keep it, or break it with one more stir."
      } else if studio.is_too_gentle {
        "These twists hardly stir the paint. Islands need more than {stirs.gentle_degrees}° in one place."
      } else if session.report.next_survey is some(repeat) {
        "Islands will be looked for at the end of repeat {repeat}."
      } else {
        "No lasting island was found. Gentler twists leave more of the paint whole."
      }
    </p>
    <ul class="islands">
      for sighting in @sightings {
        <li
          on.pointerenter={session.point_to(sighting.id)}
          on.pointerleave={session.point_to(none)}
          on.focusin={session.point_to(sighting.id)}
          on.focusout={session.point_to(none)}
        >
          <IslandControls sighting={sighting}/>
        </li>
      }
    </ul>
  </section>
}

pub view IslandControls(sighting: Sighting) {
  <div class="island fate-{sighting.fate.name}">
    <div>
      <strong>{sighting.name}</strong>
      <small class="muted">{sighting.area.with_noun("cell", "cells")}</small>
    </div>
    <button
      class="ghost small"
      aria-label="Keep {sighting.name}"
      disabled={sighting.fate == :kept or sighting.obstacle == :too_small}
      on.click={session.send(:keep(sighting.id))}
    >
      <Icon name={icons.gem}/>
      if sighting.fate == :kept { "Kept" } else { "Keep" }
    </button>
    <button
      class="ghost small"
      aria-label="Break {sighting.name}"
      disabled={sighting.obstacle is not none}
      on.click={session.send(:break(sighting.id))}
    >
      <Icon name={icons.tornado}/>
      "Break"
    </button>
  </div>
  if sighting.obstacle is some(obstacle) {
    <p class="muted reason">{describe(obstacle)}</p>
  }
}

table describe(obstacle: Obstacle) -> Str {
  :too_small        => "It's too small to keep or break."
  :already_breaking => "It's already being broken."
  :routine_full     => "All eight turntables are in use."
}
