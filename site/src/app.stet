import browser
import ./paint/kitchen { paint_kitchen }
import ./paint/sauce { paint_plating }
import ./rules/critic { Critic }

fn paint(canvas: HTMLCanvasElement) {
  pen = canvas.get_context("2d") else return
  pen.translate(200, 170)
  paint_kitchen(pen)
  paint_plating(pen, Critic(8).dream)
}

view Page() {
  <canvas width="400" height="400" on.mount={paint(element)}></canvas>
}
