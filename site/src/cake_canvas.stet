import browser
import ./picture/dome
import ./picture/scene { Scene }

// Keeps a canvas painted with a scene, at the screen's own resolution.
pub view CakeCanvas(shown: Scene, ...canvas) {
  var surface: HTMLCanvasElement? = none
  var pixels_wide = 0.0

  // A canvas comes back blank after the browser's graphics process has restarted.
  var times_wiped = 0

  fn measure(element: HTMLCanvasElement) {
    @surface = element
    @pixels_wide = (F64(element.client_width) * window.device_pixel_ratio).round()
  }

  // A move to another screen needn't resize anything, so only a media query hears of it.
  fn keep_measured(element: HTMLCanvasElement) {
    ResizeObserver(_ => measure(element)).observe(element)
    loop {
      _ = await window.match_media("(resolution: {window.device_pixel_ratio}dppx)").next_change()
      measure(element)
    }
  }

  task repaint {
    restart on shown, @pixels_wide, @times_wiped

    if @surface is some(element) and @pixels_wide > 0.0 { paint(element, shown, @pixels_wide) }
  }

  <canvas
    role="img"
    on.mount={
      element.on_contextrestored(_ => @times_wiped += 1)
      await keep_measured(element)
    }
    ...
  ></canvas>
}

fn paint(canvas: HTMLCanvasElement, shown: Scene, pixels_wide: F64) {
  scale = pixels_wide / dome.width
  pixels_high = (dome.height * scale).round()
  if F64(canvas.width) != pixels_wide or F64(canvas.height) != pixels_high {
    canvas.width = pixels_wide
    canvas.height = pixels_high
  }

  pen = canvas.get_context("2d") else return
  pen.set_transform(scale, 0, 0, scale, 0, 0)
  pen.clear_rect(0, 0, dome.width, dome.height + 1.0)
  scene.paint(pen, shown)
}
