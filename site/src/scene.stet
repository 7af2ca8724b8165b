// The canvas, and the loop that keeps it moving.
import browser
import ./art/easel { easel_for }
import ./cast { Actor }
import ./picture { Frame }
import ./rules/game { Game, Who }

pub view Scene() {
  <canvas
    role="img"
    aria-label="A glass sponge on the seafloor"
    on.mount={await animate(element)}
  ></canvas>
}

fn animate(canvas: HTMLCanvasElement) {
  easel = easel_for(canvas) else return
  game = Game(1)
  var actors = [Actor(game, :pip), Actor(game, :juno)]
  var last_frame = await Window.next_frame()
  loop {
    now = await Window.next_frame()

    // A hidden tab gets no frames, so a long gap counts as a short one.
    elapsed = min(now - last_frame, 500.0) / 1000.0
    last_frame = now
    for who in Who.all { actors[Int(who)].follow(who, game.shrimp(who), 0.0, elapsed) }
    easel.fit()
    Frame {
      game,
      home: game.home,
      larder: 0,
      actors,
      chosen: :pip,
      tide_share: 0.0,
      seconds: now / 1000.0,
    }.paint(easel)
  }
}
