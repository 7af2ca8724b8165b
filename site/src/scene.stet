// The canvas, and the order in which things are painted on it.
import browser
import ./art/backdrop
import ./art/easel { Easel, easel_for }
import ./art/sponge
import ./rules/doors { Door }

pub view Scene() {
  <canvas
    role="img"
    aria-label="A glass sponge on the seafloor"
    on.mount={await animate(element)}
  ></canvas>
}

fn animate(canvas: HTMLCanvasElement) {
  easel = easel_for(canvas) else return
  loop {
    now = await Window.next_frame()
    easel.fit()
    paint(easel, now / 1000.0)
  }
}

fn paint(easel: Easel, seconds: F64) {
  pen = easel.pen
  easel.paste(easel.behind)
  sponge.draw_light(pen, 3.0, seconds)
  easel.paste(easel.lattice)
  sponge.draw_ridges(pen, 3.0)
  for door in Door.all { sponge.draw_door(pen, door, 1.0, false) }
  backdrop.draw_snow(pen, seconds)
}
