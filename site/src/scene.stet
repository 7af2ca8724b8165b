// The canvas, and the loop that keeps it moving.
import browser
import ./art/easel { easel_for, to_scene }
import ./cast { Actor, CrabActor, shrimp_at }
import ./orders { order_near, press }
import ./picture { Frame }
import ./play
import ./rules/game { Who }
import ./rules/point { point }

// The shrimp as they were last drawn.
var actors = [Actor(play.game, :pip), Actor(play.game, :juno)]

// The shrimp that a press is on, whether it reached the canvas or something that lies over it.
pub fn shrimp_under(event: PointerEvent) -> Who? {
  box = document.element("canvas#scene").get_bounding_client_rect()
  pixel = point(event.client_x - box.x, event.client_y - box.y)
  shrimp_at(@actors, to_scene(pixel, box.width, box.height))
}

// A press here is only a shortcut, since each thing in the scene also has a button.
pub view Scene() {
  <div
    class="scene"
    role="presentation"
    on.click={press(
      event,
      order_near(to_scene(point(event.x, event.y), event.width, event.height)),
    )}
  >
    <canvas
      id="scene"
      role="img"
      aria-label="Two shrimp and their glass sponge"
      on.mount={await animate(element)}
    ></canvas>
  </div>
}

fn animate(canvas: HTMLCanvasElement) {
  easel = easel_for(canvas) else return
  @actors = [Actor(play.game, :pip), Actor(play.game, :juno)]
  var crab = CrabActor(play.game)
  var last_frame = await Window.next_frame()
  loop {
    easel.fit()

    // With reduced motion, the water and what drifts in it hold still.
    is_still = Window.matches_media("(prefers-reduced-motion: reduce)")
    frame_at(if is_still { 0.0 } else { last_frame / 1000.0 }, crab).paint(easel)
    now = await Window.next_frame()

    // A hidden tab gets no frames, so a long gap counts as a short one.
    elapsed = min(now - last_frame, 500.0) / 1000.0
    last_frame = now
    play.pass_time(elapsed)
    crab.follow(play.game, elapsed)
    for who in Who.all {
      @actors[Int(who)].follow(who, play.game.shrimp(who), play.tide_share, elapsed)
    }
  }
}

fn frame_at(seconds: F64, crab: CrabActor) -> Frame {
  Frame {
    game: play.game,
    home: play.passage.latest()?.home else play.game.home,
    passage: play.passage,
    actors: @actors,
    crab,
    chosen: play.chosen,
    considered: if play.considered is some(:give(order)) { order } else { none },
    tide_share: play.tide_share,
    seconds,
  }
}
