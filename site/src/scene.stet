// The canvas, and the loop that keeps it moving.
import browser
import ./art/easel { easel_for }
import ./cast { Actor, CrabActor }
import ./picture { Frame }
import ./play
import ./rules/game { Who }
import ./topic

// The shrimp as they were last drawn.
pub var actors = [Actor(play.game, :pip), Actor(play.game, :juno)]

pub view Scene(...div) {
  <div class="scene" role="presentation" ...>
    <canvas
      id="scene"
      role="img"
      aria-label="Two shrimp and their glass sponge"
      on.mount={await animate(element)}
    ></canvas>
  </div>
}

fn animate(canvas: HTMLCanvasElement) {
  easel = easel_for(canvas) else return
  @actors = [Actor(play.game, :pip), Actor(play.game, :juno)]
  var crab = CrabActor(play.game)
  var last_frame = await Window.next_frame()
  loop {
    easel.fit()

    // With reduced motion, the water and what drifts in it hold still.
    is_still = Window.matches_media("(prefers-reduced-motion: reduce)")
    frame_at(if is_still { 0.0 } else { last_frame / 1000.0 }, crab).paint(easel)
    now = await Window.next_frame()

    // A hidden tab gets no frames, so a long gap counts as a short one.
    elapsed = min(now - last_frame, 500.0) / 1000.0
    last_frame = now
    play.pass_time(elapsed)
    crab.follow(play.game, elapsed)
    for who in Who.all {
      @actors[Int(who)].follow(who, play.game.shrimp(who), play.tide_share, elapsed)
    }
  }
}

fn frame_at(seconds: F64, crab: CrabActor) -> Frame {
  Frame {
    game: play.game,
    home: play.passage.latest()?.home else play.game.home,
    passage: play.passage,
    actors: @actors,
    crab,
    chosen: play.chosen,
    considered: if topic.button is some(:give(order)) { order } else { none },
    tide_share: play.tide_share,
    seconds,
  }
}
