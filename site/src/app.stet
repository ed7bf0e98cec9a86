import browser
import ./print/camera { camera_for }
import ./print/press { Press }
import ./print/scene { draw_scene }
import ./rules/night { Night }

fn print(canvas: HTMLCanvasElement) {
  pen = canvas.get_context("2d") else return
  night = Night(:loaf)
  draw_scene(Press(pen, 1.0), night, camera_for(night))
}

view Page() {
  <canvas
    width="880"
    height="620"
    role="img"
    aria-label="A prominent rock"
    on.mount={print(element)}
  ></canvas>
}
