// The controls that start, stop and reverse the stirring.
import icons { Icon }
import ../world { Flow, Pace }
import ./session
import ./studio

table describe(flow: Flow) -> Str {
  :stirring              => "Stirring"
  :paused                => "Paused"
  :unstirring or :ebbing => "Unstirring"
}

pub fn toggle_pause() {
  session.send(:flow(if session.report.flow == :stirring { :paused } else { :stirring }))
}

pub fn toggle_unstirring() {
  is_going_back = session.report.flow is :unstirring | :ebbing
  session.send(:flow(if is_going_back { :paused } else { :unstirring }))
}

pub view Transport() {
  live flow = session.report.flow

  <section aria-label="Stirring">
    <p class="tally">
      <strong>{session.report.repeats.with_noun("repeat", "repeats")}</strong>
      <span class="muted">
        {if session.report.chosen is none { describe(@flow) } else { "Holding still" }}
      </span>
    </p>
    <div class="row fill">
      <button class="primary" on.click={toggle_pause()}>
        if @flow == :stirring {
          <Icon name={icons.pause}/>"Pause"
        } else {
          <Icon name={icons.play}/>"Stir"
        }
      </button>
      <button
        aria-pressed={@flow is :unstirring | :ebbing}
        disabled={session.report.is_fresh}
        data-tip="Make the opposite of every stir, back to the pour"
        on.click={toggle_unstirring()}
      >
        <Icon name={icons.rewind}/>"Unstir"
      </button>
    </div>
    <div class="segmented fill" role="group" aria-label="Pace">
      for pace in Pace.all {
        <button class="small" aria-pressed={studio.pace == pace} on.click={studio.set_pace(pace)}>
          {pace.label}
        </button>
      }
    </div>
    <label>
      <input
        type="checkbox"
        role="switch"
        checked={studio.loops}
        on.change={studio.set_loops(checked)}
      />
      "Unstir when left alone"
    </label>
    <label>
      <input
        type="checkbox"
        role="switch"
        checked={studio.shows_turntables}
        on.change={studio.set_shows_turntables(checked)}
      />
      "Show the turntables"
    </label>
  </section>
}
