// Helpers for the tests that open the page.
import test_tabs { BrowserTab, TestColor, css, open_blank_tab, wait }

pub const canvas = css("canvas")

// Opens the page with few frames, since the GPU is drawn in software. It draws only in `look`.
pub fn open_with_gpu() -> BrowserTab {
  tab = open_blank_tab()
  tab.add_gpu()
  tab.resize(1000, 660)
  tab.set_frame_rate(4)
  tab.set_gpu_drawing(false)
  tab.visit("/")
  tab
}

// Lets the page draw one frame.
pub fn look(tab: BrowserTab) {
  tab.set_gpu_drawing(true)
  wait(250ms)
  tab.set_gpu_drawing(false)
}

// The canvas's pixel for a point that's so many cells right of the tray's middle, and below it.
pub fn pixel_at(tab: BrowserTab, right: F64, down: F64) -> (F64, F64) {
  box = tab.bounding_box(canvas)
  scale = min(box.width, box.height) / 990.0
  (box.width / 2.0 + right * scale, box.height / 2.0 + down * scale)
}

pub fn color_at(tab: BrowserTab, right: F64, down: F64) -> TestColor {
  (x, y) = pixel_at(tab, right, down)
  tab.color_at(canvas, x, y)
}

// Whether a color on the screen is this packed paint, give or take the lamp's shading.
pub fn shows_paint(color: TestColor, paint: u32) -> Bool {
  (red, green, blue) = (Int(paint & 0xff), Int((paint >> 8) & 0xff), Int((paint >> 16) & 0xff))
  max((color.r - red).abs(), max((color.g - green).abs(), (color.b - blue).abs())) < 45
}
