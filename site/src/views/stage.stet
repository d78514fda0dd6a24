// The kitchen, on three canvases, so that a frame of flight repaints neither the room nor the
// plate.
import browser
import ../aiming
import ../game
import ../house
import ../paint/air { paint_aim, paint_cursor }
import ../paint/camera { Camera }
import ../paint/evidence { paint_evidence }
import ../paint/kitchen { paint_kitchen }
import ../paint/scene { fresh_pen, paint_motion }
import ../paint/splash { paint_plating }
import ../rules/flick { Flick }
import ../rules/point { point }

// Until the first spoonful, an arrow shows what a swipe looks like.
const example_flick = Flick {
  guides: [point(-92.0, 34.0), point(-82.0, -52.0), point(-10.0, -96.0), point(70.0, -72.0)],
  snap: 0.0,
}

var camera = Camera.fitting(0.0, 0.0)

live is_hinting = game.can_fling and not game.has_flung and aiming.aim is none

pub view Stage() {
  task paint_room {
    restart on @camera

    await next_draw()
    if fresh_pen(document.element("canvas#room"), @camera) is some(pen) { paint_kitchen(pen) }
  }

  task paint_plate {
    restart on @camera, game.showing, game.pointed_at, game.landed, game.sitting, house.is_waiting

    await next_draw()
    pen = fresh_pen(document.element("canvas#plate"), @camera) else return
    if house.is_waiting { return }
    match game.showing {
      :bench => paint_plating(pen, game.landed)
      :served(attempt) => paint_evidence(pen, game.sitting.served[attempt], game.pointed_at)
      :dream => paint_plating(pen, game.sitting.critic.dream)
    }
  }

  task paint_air {
    restart on @camera, game.showing, game.bench, game.sauce, aiming.aim, aiming.cursor, @is_hinting

    await next_draw()
    pen = fresh_pen(document.element("canvas#air"), @camera) else return
    if game.showing != :bench { return }
    paint_motion(pen, game.bench, game.sauce, aiming.aim)
    if aiming.cursor is some(at) { paint_cursor(pen, at) }
    if @is_hinting { paint_aim(pen, example_flick, "#8a7a66") }
  }

  <div class="stage" on.mount={follow_size(element)}>
    <canvas id="room" aria-hidden="true"></canvas>
    <canvas
      id="plate"
      class.armed={game.can_fling}
      role="application"
      tabindex="0"
      aria-label="The plate. Aim with the arrows. Press Enter to begin a swipe, and again to fling."
      on.keydown={aiming.press_key(event)}
      on.pointerdown={aiming.press(event)}
      on.pointermove={aiming.drag(event)}
      on.pointerup={aiming.release(event)}
      on.pointercancel={aiming.cancel()}
      on.blur={aiming.cancel()}
    ></canvas>
    <canvas id="air" aria-hidden="true"></canvas>
    if @is_hinting {
      <p class="hint">
        <b>"Swipe across the plate, and let go"</b>
        <span>"Slow lays a ribbon. Fast spatters. A tap drops a dollop."</span>
      </p>
    } else if game.has_missed_entirely {
      <p class="hint" role="status">
        <b>"Not a drop on the plate, chef"</b>
        <span>"Wipe it for more sauce. That won't cost you a try."</span>
      </p>
    }
  </div>
}

fn follow_size(stage: HTMLElement) {
  ResizeObserver(_ => {
    @camera = Camera.fitting(F64(stage.client_width), F64(stage.client_height))
  }).observe(stage)
}
