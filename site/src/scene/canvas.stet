// The canvas element and its frame loop.
import browser
import ./brush { Brush, scene_height, scene_width }
import ./painter { Painter }
import ./picture { Picture }

pub view Hillside(picture: Picture, label: Str) {
  live latest = picture

  fn animate(canvas: HTMLCanvasElement) {
    pen = canvas.get_context("2d") else return
    less_motion = window.match_media("(prefers-reduced-motion: reduce)")
    var painter = Painter(), last_frame = await Window.next_frame()
    var painted: (Picture, Int)? = none
    loop {
      now = await Window.next_frame()

      // A hidden tab gets no frames, so a long gap counts as a short one.
      elapsed = min(now - last_frame, 250.0) / 1000.0
      last_frame = now

      // A still picture needs painting again only when it changes.
      wanted = (@latest, Int(canvas.client_width))
      if less_motion.matches and painted == wanted { continue }
      painted = wanted
      painter.advance(@latest, elapsed, less_motion.matches)
      fit(canvas, pen)
      painter.paint(Brush { pen }, @latest)
    }
  }

  <canvas
    width="1000"
    height="720"
    role="img"
    aria-label={label}
    on.mount={await animate(element)}
  ></canvas>
}

// Gives the canvas a pixel for each one on the screen, and scales the pen to the scene's units.
fn fit(canvas: HTMLCanvasElement, pen: CanvasRenderingContext2D) {
  width = (F64(canvas.client_width) * window.device_pixel_ratio).to_int_clamped(100, 2400)
  scale = F64(width) / scene_width
  if canvas.width != width {
    canvas.width = width
    canvas.height = (scene_height * scale).to_int_clamped(1, 2400)
  }

  pen.set_transform(scale, 0, 0, scale, 0, 0)
  pen.line_cap = :round
  pen.line_join = :round
}
