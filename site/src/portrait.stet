import browser
import ./paint/pen { Pen }
import ./paint/people
import ./rules/reaction { Face }
import ./rules/villagers { Villager }

pub view Portrait(villager: Villager, face: Face) {
  <canvas
    class="portrait"
    aria-hidden="true"
    key={face}
    on.mount={paint(element, villager, face)}
  ></canvas>
}

fn paint(canvas: HTMLCanvasElement, villager: Villager, face: Face) {
  pen = Pen { context: canvas.get_context("2d") else return }
  pen.begin(56, 56)
  pen.oval(villager.coat, (28, 60), 19, 15)
  pen.at((28, 33), () => people.paint_head(pen, villager, face, 0))
}
