// A dialog that asks something, and so has to be read from its start.
import browser
import widgets/dialog

pub view Question(title: Str, on.close, children: view(), ...dialog) {
  <dialog.Dialog aria-labelledby="question" on.close={on.close()} ...>
    <h2 id="question" tabindex="-1" on.mount={await start_at(element)}>{title}</h2>
    children()
  </dialog.Dialog>
}

// The browser focuses a dialog's first button or field, and in a short window it scrolls to that.
fn start_at(title: HTMLElement) {
  await next_draw()
  frame = title.closest("dialog") else return
  if frame.scroll_top > 0.0 {
    title.focus()
    frame.scroll_top = 0.0
  }
}
