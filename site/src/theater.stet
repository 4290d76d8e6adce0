// The canvases, and the loops that paint them.
import browser
import ./cinema
import ./paint/layout
import ./paint/pen { Pen, mix }
import ./paint/stage { Stage }
import ./paint/strip
import ./paint/village
import ./poster { Poster }

live on_screen = if cinema.show.has_begun() and not cinema.show.reel.has_run_out {
  cinema.show.reel.scene().name()
} else {
  "“{cinema.show.reel.film.title}”"
}

live running_order = cinema.show.reel.film.scenes.map(scene => scene.name()).join(", ")

pub view Theater() {
  <div class="theater">
    <canvas aria-hidden="true" on.mount={await paint_backdrop(element)}></canvas>
    <canvas
      id="stage"
      role="img"
      aria-label="The village green, where the screen shows {@on_screen}"
      on.mount={await project(element)}
    ></canvas>
    <Poster/>
  </div>
  <canvas
    id="strip"
    role="img"
    aria-label="The film strip: {@running_order}"
    on.mount={await preview(element)}
  ></canvas>
}

fn paint_backdrop(canvas: HTMLCanvasElement) {
  pen = Pen { context: canvas.get_context("2d") else return }

  // A graphics reset wipes every canvas, and this one isn't painted afresh for each picture.
  canvas.on_contextrestored(_ => village.paint_green(pen, layout.current()))
  loop {
    village.paint_green(pen, layout.current())
    await Window.wait_for(["resize"])
  }
}

fn project(canvas: HTMLCanvasElement) {
  // The show doesn't move on until it has been painted, and the browser has shown that picture.
  claim before cinema.advance(_) {
    after cinema.advance(_) returned _ { Stage.paint returned _ }
  }

  claim before cinema.advance(_) {
    after Stage.paint(_) returned _ { Window.next_frame returned _ }
  }

  // What's painted is the show as it stands, and not an earlier copy.
  claim before Stage.paint(_, _, painted) { identical(painted, cinema.show) }

  pen = Pen { context: canvas.get_context("2d") else return }
  var stage = Stage()
  var last_frame = await Window.next_frame()
  loop {
    now = await Window.next_frame()

    // Rounding each time, and not each gap, keeps the fractions of a millisecond from being lost.
    cinema.advance((now.round() - last_frame.round()).to_int_clamped(0, 1000))
    stage.follow(cinema.show, (now - last_frame) / 1000)
    stage.paint(pen, cinema.show)
    last_frame = now
  }
}

// The strip shows the whole film before and after the show, and closes in on the gate during it.
fn preview(canvas: HTMLCanvasElement) {
  pen = Pen { context: canvas.get_context("2d") else return }
  var zoom = 0.0
  var last_frame = await Window.next_frame()
  loop {
    now = await Window.next_frame()
    target = if cinema.phase is :running | :paused { 1.0 } else { 0.0 }
    zoom = mix(zoom, target, (now - last_frame) / 180)
    strip.paint_strip(pen, cinema.show, zoom)
    last_frame = now
  }
}
