// The kitchen, on two canvases. The room behind is painted only when its size changes.
import browser
import ../aiming
import ../game
import ../paint/camera { Camera }
import ../paint/evidence { paint_evidence }
import ../paint/kitchen { paint_kitchen }
import ../paint/scene { fresh_pen, paint_bench }
import ../paint/splash { paint_plating }

var camera = Camera.fitting(0.0, 0.0)

pub view Stage() {
  task paint_room {
    restart on @camera

    await next_draw()
    if fresh_pen(document.element("canvas#room"), @camera) is some(pen) { paint_kitchen(pen) }
  }

  task paint_plate {
    restart on @camera, game.showing, game.pointed_at, game.bench, game.sauce, aiming.aim

    await next_draw()
    pen = fresh_pen(document.element("canvas#plate"), @camera) else return
    match game.showing {
      :bench => paint_bench(pen, game.bench, game.sauce, aiming.aim)
      :served(attempt) => paint_evidence(pen, game.sitting.served[attempt], game.pointed_at)
      :dream => paint_plating(pen, game.sitting.critic.dream)
    }
  }

  <div class="stage" on.mount={follow_size(element)}>
    <canvas id="room" aria-hidden="true"></canvas>
    <canvas
      id="plate"
      class.armed={game.can_fling}
      role="img"
      aria-label="The plate"
      on.pointerdown={aiming.press(event)}
      on.pointermove={aiming.drag(event)}
      on.pointerup={aiming.release(event)}
      on.pointercancel={aiming.cancel()}
    ></canvas>
  </div>
}

fn follow_size(stage: HTMLElement) {
  ResizeObserver(_ => {
    @camera = Camera.fitting(F64(stage.client_width), F64(stage.client_height))
  }).observe(stage)
}
