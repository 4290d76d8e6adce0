import browser
import ./paint/pen { Pen }
import ./paint/people
import ./rules/reaction { Face }
import ./rules/villagers { Villager }

pub view Portrait(villager: Villager, face: Face) {
  <canvas
    class="portrait"
    aria-hidden="true"
    key={face}
    on.mount={await keep_painted(element, villager, face)}
  ></canvas>
}

fn keep_painted(canvas: HTMLCanvasElement, villager: Villager, face: Face) {
  pen = Pen { context: canvas.get_context("2d") else return }
  loop {
    pen.begin(56, 56)
    pen.oval(villager.coat, (28, 60), 19, 15)
    pen.at((28, 33), () => people.paint_head(pen, villager, face, 0))

    // A graphics reset wipes the canvas.
    _ = await canvas.next_contextrestored()
  }
}
