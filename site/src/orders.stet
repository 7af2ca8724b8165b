// The buttons that give orders.
import ./art/easel { scene_height, scene_width }
import ./play
import ./press
import ./rules/doors { Door }
import ./rules/game { Order }
import ./rules/point { Point }
import ./rules/seafloor { Furnishing, Patch, is_left }
import ./topic { Button }
import ./wording

// A button that the prompt tells of while it's pointed at. One that would be refused isn't
// disabled, since pressing it is how to find out why.
view PlayButton(kind: Button, children: view(), ...button) {
  <button
    class="plain order"
    on.pointerdown={
      topic.pressed(kind)
      topic.pointer_on(kind)
    }
    on.click={topic.pressed(kind)}
    on.pointermove={topic.pointer_on(kind)}
    on.focus={topic.focus_on(kind)}
    on.pointerleave={topic.left(kind)}
    on.blur={topic.left(kind)}
    ...
  >
    <span>children()</span>
  </button>
}

pub view OrderButton(order: Order) {
  live label = wording.label(order)
  live tag = wording.tag(play.game, play.chosen, order)

  <PlayButton
    kind={:give(order)}
    class.refused={play.game.refusal(play.chosen, order) is not none}
    aria-label={@label}
    aria-description={@tag}
    on.click={press.on_button(event, order)}
  >
    <b>{@label}</b>" "<small>{@tag}</small>
  </PlayButton>
}

pub view TakeBackButton() {
  <PlayButton
    kind={:take_back}
    class="take-back"
    class.refused={play.latest_order is none or play.barrier is not none}
    on.click={play.take_back()}
  >
    <b>"Take back"</b>
  </PlayButton>
}

// These lie over the things in the scene. On a narrow screen they're listed under it instead.
pub view Places() {
  <div class="places" role="presentation" on.click={press.between_buttons(event)}>
    <section class="patches">
      <h2>"Forage"</h2>
      for patch in Patch.all {
        <PlaceButton at={patch.at} order={:visit(:patch(patch))}/>
      }
    </section>
    <section class="doors">
      <h2>"Clear a door"</h2>
      for door in Door.all { <PlaceButton at={door.at} order={:clear(door)}/> }
    </section>
    <section class="finds">
      <h2>"Furnish"</h2>
      for find in Furnishing.all { <PlaceButton at={find.at} order={:visit(:find(find))}/> }
    </section>
  </div>
}

view PlaceButton(at: Point, order: Order) {
  <div
    class="pinned"
    class.left={is_left(at)}
    style.left="{at.x / scene_width * 100.0}%"
    style.top="{at.y / scene_height * 100.0}%"
  >
    <OrderButton order={order}/>
  </div>
}
