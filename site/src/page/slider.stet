// A slider that isn't changed by a scroll, or by a slip on its thumb. The browser's own jumps to
// wherever a pointer lands, so here that has only the look and the keys, and this follows the
// pointer.
import ./clicks { is_slip }

// The look's thumb is this many CSS pixels wide.
const thumb_pixels = 16.0

// Until a finger has gone this far, the browser may still decide that it's scrolling.
const scroll_pixels = 15.0

pub data Scale { low: Int, high: Int, step: Int = 1 } where low < high and step > 0

// How far along a slider of this width the middle of the thumb is.
fn Scale.thumb_at(self, value: Int, width: F64) -> F64 {
  thumb_pixels / 2.0 + (width - thumb_pixels) * F64(value - @low) / F64(@high - @low)
}

fn Scale.value_at(self, x: F64, width: F64) -> Int {
  steps = (@high - @low) / @step
  along = (x - thumb_pixels / 2.0) / (width - thumb_pixels)
  @low + (along * F64(steps)).round().to_int_clamped(0, steps) * @step
}

// `on_thumb` is how far right of the thumb's middle the pointer went down, or none on the track.
data Press { down: PointerEvent, on_thumb: F64?, is_sliding: Bool = false }

fn Press.could_scroll(self) -> Bool { @down.touch or @down.pen }

// How far the pointer is from where it went down, sideways and then up or down.
fn Press.travel(self, event: PointerEvent) -> (F64, F64) {
  ((event.client_x - @down.client_x).abs(), (event.client_y - @down.client_y).abs())
}

fn Press.starts_sliding(self, event: PointerEvent) -> Bool {
  (across, down) = @travel(event)
  if @could_scroll() { return across > max(down, scroll_pixels) }
  @on_thumb is none or not is_slip(@down, event)
}

// A finger that's lifted wasn't taken for a scroll, so a shorter drag counts then.
fn Press.ends_sliding(self, event: PointerEvent) -> Bool {
  (across, down) = @travel(event)
  @is_sliding or (across > down and not is_slip(@down, event))
}

// A drag, a tap or a key sends `on.slide` with each value, and then `on.finish`.
pub view Slider(label: Str, scale: Scale, setting: Int, on.slide: Int, on.finish) {
  var press: Press? = none

  // A touch that only stops the page from scrolling on gets no click, so a tap waits for that.
  var tapped: Int? = none

  fn value_under(pressed: Press, event: PointerEvent) -> Int {
    scale.value_at(event.x - (pressed.on_thumb else 0.0), event.width)
  }

  fn grab(event: PointerEvent) {
    if event.button != 0 { return }
    beside = event.x - scale.thumb_at(setting, event.width)
    on_thumb: F64? = if beside.abs() <= thumb_pixels / 2.0 { beside } else { none }
    (@press, @tapped) = (Press { down: event, on_thumb }, none)
    follow(event)
  }

  fn follow(event: PointerEvent) {
    pressed = @press else return
    if pressed.down.id != event.id or not (pressed.is_sliding or pressed.starts_sliding(event)) {
      return
    }

    @press = Press { ..pressed, is_sliding: true }
    on.slide(value_under(pressed, event))
  }

  fn lift(event: PointerEvent) {
    pressed = @press else return
    if pressed.down.id != event.id { return }

    @press = none
    if pressed.ends_sliding(event) {
      set(value_under(pressed, event))
    } else if pressed.on_thumb is none and is_slip(pressed.down, event) {
      @tapped = value_under(pressed, event)
    }
  }

  fn cancel() {
    @press = none
    on.finish()
  }

  fn set(chosen: Int) {
    on.slide(chosen)
    on.finish()
  }

  // The browser's own values are ignored during a press. It follows a tap with a `mousedown`, which
  // would set one too.
  <input
    type="range"
    aria-label={label}
    min={scale.low}
    max={scale.high}
    step={scale.step}
    value={setting}
    on.input={if @press is none { set(value) }}
    on.mousedown={if @press is none { event.prevent_default() }}
    on.pointerdown={grab(event)}
    on.pointermove={follow(event)}
    on.pointerup={lift(event)}
    on.pointercancel={cancel()}
    on.click={if @tapped.take() is some(chosen) { set(chosen) }}
  />
}
