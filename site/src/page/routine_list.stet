// The routine as a list, in which turntables are reordered, adjusted and removed.
import icons { Icon }
import extra/sortable { Sortable }
import ../grid
import ../placing
import ../routines { Label, Turntable }
import ../stirs { Degrees, Radius, Stir }
import ./hand
import ./session
import ./slider { Scale, Slider }
import ./steps
import ./studio

pub view RoutineList() {
  <section aria-label="Routine">
    <header>
      <h2>"Routine"</h2>
      <button
        class="ghost small icon"
        aria-label="Undo"
        data-tip="Undo"
        disabled={not session.can_undo}
        on.click={session.send(:undo)}
      >
        <Icon name={icons.undo_2}/>
      </button>
      <button
        class="ghost small icon"
        aria-label="Redo"
        data-tip="Redo"
        disabled={not session.can_redo}
        on.click={session.send(:redo)}
      >
        <Icon name={icons.redo_2}/>
      </button>
    </header>
    if studio.routine.is_empty() {
      <p class="muted">"Nothing stirs the paint yet. Add two turntables that overlap."</p>
    }
    <Sortable
      items={studio.routine}
      id={turntable => turntable.label}
      name={turntable => "Turntable {turntable.label.letter}"}
      label="Turntables, in the order that they twist"
      by_handle_only
      class="turntables"
      on.move={studio.reorder(value)}
    >
      view row(turntable) { <Row label={turntable.label} stir={turntable.stir}/> }
    </Sortable>
    <button
      aria-pressed={hand.is_placing}
      disabled={studio.is_full}
      on.click={hand.toggle_placing()}
    >
      <Icon name={icons.plus}/>
      "Add a turntable"
    </button>
  </section>
}

view Row(label: Label, stir: Stir) {
  fn reverse() {
    studio.adjust(label, stir.opposite())
    steps.end_drag_and_tour()
  }

  <div
    class="turntable"
    on.pointerenter={studio.point_to(label)}
    on.pointerleave={studio.point_to(none)}
  >
    <span class="letter" class.twisting={session.report.twisting == label} style.color={label.css}>
      {label.letter}
    </span>
    <Sliders label={label} stir={stir}/>
    <div class="stack">
      <button
        class="ghost small icon"
        aria-label="Reverse {label.letter}"
        data-tip={if stir.is_clockwise { "Clockwise" } else { "Counterclockwise" }}
        on.click={reverse()}
      >
        <Icon name={if stir.is_clockwise { icons.rotate_cw } else { icons.rotate_ccw }}/>
      </button>
      <button
        class="ghost small icon"
        aria-label="Remove {label.letter}"
        data-tip="Remove"
        on.click={studio.remove(label)}
      >
        <Icon name={icons.x}/>
      </button>
    </div>
  </div>
}

view Sliders(label: Label, stir: Stir) {
  var is_key_held = false

  fn slide_to(changed: Stir) {
    studio.adjust(label, changed, is_key_repeat: replace(edit @is_key_held, false))
  }

  <div
    class="sliders"
    on.keydown={@is_key_held = event.repeat and event.key.starts_with("Arrow")}
    on.keyup={@is_key_held = false}
  >
    <span>"Twist"</span>
    <Slider
      label="Twist of {label.letter}"
      scale={Scale { low: 15, high: stirs.most_degrees, step: 5 }}
      setting={stir.degrees}
      on.slide={slide_to(Stir { ..stir, degrees: Degrees(value) })}
      on.finish={steps.end_drag()}
    />
    <span class="number">"{stir.degrees}°"</span>
    <span>"Size"</span>
    <Slider
      label="Size of {label.letter}"
      scale={Scale { low: stirs.least_radius, high: grid.tray_radius }}
      setting={stir.radius}
      on.slide={slide_to(placing.resized(stir, Radius(value)))}
      on.finish={steps.end_drag()}
    />
    <span class="number">"{stir.radius * 100 / grid.tray_radius}%"</span>
  </div>
}
