// The controls that pour fresh paint.
import icons { Icon }
import ../palettes { Palette }
import ../pours { Pattern }
import ./studio

pub fn pour_again() { studio.pour_fresh(studio.pour.pattern, studio.pour.palette) }

pub view PaintBox() {
  <section aria-label="Paint">
    <header>
      <h2>"Paint"</h2>
      <button class="ghost small" on.click={pour_again()}>
        <Icon name={icons.paint_bucket}/>"Pour afresh"
      </button>
    </header>
    <div class="segmented fill" role="group" aria-label="Pattern">
      for pattern in Pattern.all {
        <button
          class="small"
          aria-pressed={studio.pour.pattern == pattern}
          on.click={studio.pour_fresh(pattern, studio.pour.palette)}
        >
          {pattern.label}
        </button>
      }
    </div>
    <div class="row fill" role="group" aria-label="Palette">
      for palette in Palette.all { <Swatch palette={palette}/> }
    </div>
  </section>
}

view Swatch(palette: Palette) {
  <button
    class="plain swatch"
    aria-label={palette.label}
    aria-pressed={studio.pour.palette == palette}
    data-tip={palette.label}
    on.click={studio.pour_fresh(studio.pour.pattern, palette)}
  >
    for color in palette.colors {
      <span style.background-color="rgb({color >> 16} {(color >> 8) & 0xff} {color & 0xff})"></span>
    }
  </button>
}
