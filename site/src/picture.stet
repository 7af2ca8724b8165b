// Paints one frame of a game, from back to front.
import browser
import ./art/backdrop
import ./art/brush { Pen, ease }
import ./art/creature { Pose }
import ./art/easel { Easel }
import ./art/hermit
import ./art/seasons
import ./art/sponge
import ./art/things
import ./cast { Actor, CrabActor, husk_seconds, progress }
import ./passage { Passage }
import ./rules/doors { Door, fits }
import ./rules/game { Game, Order, Who }
import ./rules/point { Point, point }
import ./rules/seafloor { Furnishing, Patch, Site }
import ./rules/shrimp { Activity, Shrimp }
import ./rules/years { Home }

const larder_at = point(502.0, 606.0)
const niches: [Point; 3] = [point(502.0, 536.0), point(464.0, 192.0), point(540.0, 186.0)]

// `tide_share` is how much of the next tide has passed. Doors that `chosen` has outgrown are
// marked.
pub data Frame {
  game: Game,
  home: Home,
  passage: Passage,
  actors: [Actor; 2],
  crab: CrabActor,
  chosen: Who,
  considered: Order?,
  tide_share: F64,
  seconds: F64,
}

pub fn Frame.paint(self, easel: Easel) {
  pen = easel.pen
  health = F64(@home.health) - @unfinished(:tending)
  easel.paste(easel.behind)
  @paint_food(pen)
  seasons.draw_dusk(pen, @passage)
  sponge.draw_light(pen, health, @seconds)
  if @considered is some(order) { @paint_preview(pen, order) }
  for furnishing in Furnishing.all {
    things.draw_furnishing(pen, furnishing, @place_of(furnishing), @seconds)
  }

  for who in Who.all { @paint_shrimp(pen, who) }
  easel.paste(easel.lattice)
  sponge.draw_ridges(pen, health)
  for door in Door.all { @paint_door(pen, door) }
  @paint_crab(pen)
  backdrop.draw_snow(pen, @seconds)
  seasons.draw_weather(pen, @passage, @seconds)
  seasons.draw_young(pen, @passage, @seconds)
}

// The rules count a job as soon as it's begun, so this is how much of it shouldn't show yet.
fn Frame.unfinished(self, job: Activity) -> F64 {
  @game.pair.sum(shrimp => if shrimp.activity == job {
    1.0 - ease(progress(shrimp, @tide_share))
  } else {
    0.0
  })
}

fn is_yet_to_collect(shrimp: Shrimp, site: Site) -> Bool {
  shrimp.activity.site() == site and shrimp.activity is not :returning(_)
}

fn Frame.paint_food(self, pen: Pen) {
  for patch in Patch.all {
    set_aside = @game.pair.sum(shrimp => if is_yet_to_collect(shrimp, :patch(patch)) {
      shrimp.food
    } else {
      0
    })

    things.draw_patch(pen, patch, @game.food_at(patch) + set_aside, @seconds)
  }

  if @passage.begun_count() == 0 { things.draw_heap(pen, larder_at, @game.larder) }
}

fn Frame.place_of(self, furnishing: Furnishing) -> Point {
  niche = @home.furnishings.find(furnishing) else return furnishing.at
  for i, shrimp in @game.pair {
    if is_yet_to_collect(shrimp, :find(furnishing)) { return furnishing.at }
    if shrimp.activity.site() == :find(furnishing) {
      // It's let go at the very end of the trip, and drifts to its niche.
      let_go = ease((progress(shrimp, @tide_share) - 0.8) * 5.0)
      return @actors[i].pose.grip().toward(niches[niche], let_go)
    }
  }

  niches[niche]
}

fn Frame.paint_shrimp(self, pen: Pen, who: Who) {
  (actor, shrimp) = (@actors[Int(who)], @game.shrimp(who))
  if actor.husk is some(husk) and husk.age < husk_seconds {
    pen.global_alpha = 0.6 * (1.0 - husk.age / husk_seconds)
    brush.glow(pen, husk.pose.at, 50.0 + husk.age * 40.0, "255 255 255", 0.5)
    risen = husk.pose.at - point(0.0, husk.age.sqrt() * 30.0)
    creature.draw(pen, Pose { ..husk.pose, at: risen }, creature.husk_colors)
    pen.global_alpha = 1
  }

  if who == @chosen and @game.needs_orders(who) {
    radius = 30.0 + actor.pose.width_mm * 7.0
    brush.glow(pen, actor.pose.at, radius, "255 240 220", 0.42 + (@seconds * 3.0).sin() * 0.1)
  }

  creature.draw(pen, actor.pose, creature.colors_of(who))
  if shrimp.activity is :returning(_) { things.draw_heap(pen, actor.pose.grip(), shrimp.food) }
}

fn Frame.paint_door(self, pen: Pen, door: Door) {
  silt = if @home.cleared.has(door) { @unfinished(:clearing(door)) } else { 1.0 }
  if silt < 0.3 and @game.visit_to(door) is :spared | :coming | :shooed {
    sponge.draw_current(pen, door, @game.sea.current(door), @seconds)
  }

  is_marked = not @game.is_over() and not fits(@game.shrimp(@chosen).stage, door)
  sponge.draw_door(pen, door, silt, is_marked)
}

fn Frame.paint_crab(self, pen: Pen) {
  for door in @game.plugged() { hermit.draw_shell(pen, door, door.at) }
  if @crab.opacity() == 0.0 { return }

  is_calm = @game.visit_to(@crab.door) == :sitting and @crab.at == @crab.door.at
  pen.global_alpha = @crab.opacity()
  if @crab.has_shell { hermit.draw_shell(pen, @crab.door, @crab.at) }
  hermit.draw_crab(pen, @crab.door, @crab.at, @seconds * if is_calm { 1.5 } else { 12.0 })
  pen.global_alpha = 1
}

// Shows where an order would take the chosen shrimp.
fn Frame.paint_preview(self, pen: Pen, order: Order) {
  if @game.refusal(@chosen, order) is not none { return }
  if order is :clear(door) { brush.glow(pen, door.at, 56.0, "125 230 255", 0.6) }
  if order == :shoo and @game.crab_door() is some(door) {
    brush.glow(pen, door.at, 56.0, "255 164 122", 0.6)
  }

  :visit(site) = order else return
  trip = @game.trip_to(@chosen, site) else return
  home = @actors[Int(@chosen)].pose.at
  for door in [trip.out.door, trip.back.door] {
    for step in 0..40 {
      at = cast.along_route(home, door, site, (F64(step) + (@seconds * 2.0).floor_mod(1.0)) / 40.0)
      brush.dot(pen, at, 1.7, creature.colors_of(@chosen).shell)
    }
  }
}
