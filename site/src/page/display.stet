// Draws the world on the canvas while there's a GPU, and saves pictures of it.
import browser
import gpu
import graphics
import ../picture/scene { Attention, Scene }
import ../world { World }

pub var has_gpu: Bool? = none
var screen: HTMLCanvasElement? = none
var wants_picture = false

pub fn show_on(canvas: HTMLCanvasElement) { @screen = canvas }

pub fn ask_for_picture() { @wants_picture = true }

// A browser may take its GPU away, as after a long sleep, and then have none for a while.
task find_gpu {
  loop {
    @has_gpu = await gpu.start()
    if @has_gpu == true {
      await gpu.lost()
      @has_gpu = none
    }

    await sleep(2s)
  }
}

// The world outlasts the GPU, and only its scene has to be made again.
pub fn draw(edit scene: Scene?, world: World, attention: Attention) {
  if @has_gpu == true and @screen is some(canvas) {
    graphics.resize_to_display(canvas)
    if scene is none { scene = Scene(world) }
    if edit scene is some(shown) { shown.draw(world, attention, canvas) }
    if replace(edit @wants_picture, false) { save_picture(canvas) }
  } else {
    scene = none
  }
}

action save_picture(canvas: HTMLCanvasElement) {
  skip if running

  // The frame's drawing isn't sent to the GPU until the page waits, and the canvas is blank till
  // then.
  await sleep(0s)
  picture = await canvas.blob("image/png") else return
  Files.download(File([picture], "marbling.png", type: "image/png"))
}
