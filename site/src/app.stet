import browser
import ./cinema
import ./dashboard { Dashboard }
import ./paint/pen { Pen }
import ./paint/stage

view Page() {
  <main on.keydown={key_down(event)} on.keyup={cinema.release(:key(event.key))}>
    <header><h1>"The Pedal Cinema"</h1></header>
    <canvas
      id="stage"
      role="img"
      aria-label="The village green"
      on.mount={await project(element)}
    ></canvas>
    <Dashboard/>
  </main>
}

fn key_down(event: KeyEvent) {
  if event.ctrl or event.meta or event.alt { return }
  match event.key {
    " " => {
      event.prevent_default()
      if not event.repeat { cinema.press(:key(event.key)) }
    }
    "Escape" => cinema.pause()
    else => return
  }
}

fn project(canvas: HTMLCanvasElement) {
  pen = Pen { context: canvas.get_context("2d") else return }
  var last_frame = await Window.next_frame()
  loop {
    now = await Window.next_frame()

    // Rounding each time, and not each gap, keeps the fractions of a millisecond from being lost.
    cinema.advance((now.round() - last_frame.round()).to_int_clamped(0, 1000))
    last_frame = now
    stage.paint(pen, cinema.show, now / 1000)
  }
}
