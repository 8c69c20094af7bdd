// The two canvases that show the model.
import browser

import ./drawing/backdrop
import ./drawing/brush { Brush, camera_of }
import ./rules/models

fn keep_backdrop_painted(canvas: HTMLCanvasElement) {
  loop {
    painted = (camera_of(canvas), window.device_pixel_ratio)
    if Brush.on_blank(canvas) is some(brush) { backdrop.draw(brush, models.all[0]) }
    while painted == (camera_of(canvas), window.device_pixel_ratio) {
      _ = await Window.next_frame()
    }
  }
}

pub view Stage() {
  <div class="stage">
    <canvas
      id="backdrop"
      aria-hidden="true"
      on.mount={await keep_backdrop_painted(element)}
    ></canvas>
  </div>
}
