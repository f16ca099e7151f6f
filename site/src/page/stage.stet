// The canvas, and the handles and messages that lie over it.
import browser
import shading
import widgets/floating
import ../framing
import ../routines { Turntable }
import ../shelf { Stand }
import ../twists
import ./clicks { GuardedButton }
import ./display
import ./hand
import ./island_list { IslandControls }
import ./reports { Sighting }
import ./session
import ./studio

// A browser follows a tap with a click on whatever is under the finger by then, which would dismiss
// the card that the tap has just opened. Preventing `touchend` stops that click.
pub view Stage() {
  <div class="stage">
    <div
      class="touchable"
      class.placing={hand.is_placing}
      on.pointerdown={hand.press(event)}
      on.pointermove={hand.drag(event)}
      on.pointerup={hand.lift(event)}
      on.pointercancel={hand.cancel(event)}
      on.touchend={event.prevent_default()}
    >
      <canvas
        role="img"
        aria-label="A round tray of marbled paint"
        on.mount={display.show_on(element)}
      ></canvas>
      if studio.shows_turntables and not hand.is_placing {
        <div class="square">
          for turntable in studio.routine { <Handles turntable={turntable}/> }
        </div>
      }
    </div>
    <div class="square">
      for stand, caption in session.report.captions key stand {
        if caption is some(text) { <Caption stand={stand} caption={text}/> }
      }
    </div>
    if session.report.chosen is some(sighting) { <IslandCard sighting={sighting}/> }
    if hand.is_placing {
      <p class="hint" role="status">
        "Press where its center goes, and drag outward."
        <GuardedButton class="small" shielded on.press={hand.place_anywhere()}>
          "Put it anywhere"
        </GuardedButton>
      </p>
    }
    if display.has_gpu == false { <p class="alert notice">"This page needs WebGPU."</p> }
  </div>

  // Someone who has asked for another turntable may well press the same spot again at once.
  if not hand.is_placing { <clicks.Shield/> }
}

// This lies unseen over an ornament, to name it.
view Caption(stand: Int, caption: Str) {
  at = framing.percent_of_square(shelf.center_of(stand))

  <span
    class="ornament"
    class.at-risk={session.report.notice is some(:would_replace(named)) and named == stand}
    role="img"
    tabindex="0"
    aria-label={caption}
    data-tip={caption}
    style.left="{at.x}%"
    style.top="{at.y}%"
  ></span>
}

// The controls of the island that has been touched, above where that will come to rest. A notice
// may name islands and ornaments from anywhere in the square, so it goes beside that.
view IslandCard(sighting: Sighting) {
  top = framing.percent_of_square(sighting.center - shading.vec2(0.0, sighting.radius))
  has_notice = session.report.notice is not none

  <div id="tray-and-stands" class="square">
    <span id="chosen-island" style.left="{top.x}%" style.top="{top.y}%"></span>
  </div>
  <floating.Panel
    id="island-card"
    anchor={:element(if has_notice { "#tray-and-stands" } else { "#chosen-island" })}
    placement={
      if has_notice {
        floating.Placement { side: :right }
      } else {
        floating.Placement { side: :top, align: :center }
      }
    }
    popup_class="dark"
    blocks_page
    on.dismiss={session.send(:release_island)}
  >
    <div role="presentation" on.click={clicks.raise_shield(event)}>
      match session.report.notice {
        none => <IslandControls sighting={sighting}/>
        some(:would_cost(_)) => <BreakWarning
          name={sighting.name}
          at_risk={session.report.at_risk}
        />
        some(:would_replace(stand)) => <KeepWarning name={sighting.name} stand={stand}/>
        some(:found_no_stir) => <BreakFailure name={sighting.name}/>
      }
    </div>
    <clicks.Shield/>
  </floating.Panel>
}

view KeepWarning(name: Str, stand: Stand) {
  caption = session.report.captions[stand] else return

  <Question message="Every stand is taken. {name} would replace {caption}.">
    <GuardedButton class="small" once on.press={session.send(:replace_ornament(stand))}>
      "Replace it"
    </GuardedButton>
  </Question>
}

view BreakWarning(name: Str, at_risk: [Text]) {
  <Question message="Breaking {name} would also cost you {listed(at_risk)}. Your ornaments would stay.">
    <GuardedButton class="small" once on.press={session.send(:break_anyway)}>
      "Break anyway"
    </GuardedButton>
  </Question>
}

fn listed(names: [Text]) -> Text {
  if names.size <= 2 { return names.join(" and ") }
  "{names[..names.size - 1].join(", ")} and {names[names.size - 1]}"
}

view BreakFailure(name: Str) {
  <Question message="No stir was found that breaks {name}, so no turntable was added."/>
}

// The children are any answers besides "Leave it". A yes is `once`, since the second half of a
// double click on Keep or Break may land on it. None is `shielded`, since the whole card is.
view Question(message: Str, children: view()) {
  <div class="question">
    <p role="alert">{message}</p>
    <div class="row">
      <button class="small" on.click={session.send(:release_island)}>"Leave it"</button>
      children()
    </div>
  </div>
}

// A hub to move the turntable by, and a knob on its edge to resize it by.
view Handles(turntable: Turntable) {
  label = turntable.label
  center = twists.point_of(turntable.stir.center)
  hub = framing.percent_of_square(center)

  // Each letter's knob is on a different side, so that they seldom hide each other.
  side = shading.direction(F32(Int(label)) * 2.4 - 0.5)
  knob = framing.percent_of_square(center + side * (F32(turntable.stir.radius) - 5.0))

  <div
    style.color={label.css}
    on.pointerenter={studio.point_to(label)}
    on.pointerleave={studio.point_to(none)}
  >
    <span
      class="knob"
      style.left="{knob.x}%"
      style.top="{knob.y}%"
      on.pointerdown={hand.grab_edge(event, turntable)}
    ></span>
    <button
      class="plain letter hub"
      class.twisting={session.report.twisting == label}
      aria-label="Hub of {label.letter}, which the arrow keys move"
      style.left="{hub.x}%"
      style.top="{hub.y}%"
      on.pointerdown={hand.grab_hub(event, turntable)}
      on.keydown={hand.nudge(event, turntable)}
    >
      {label.letter}
    </button>
  </div>
}
