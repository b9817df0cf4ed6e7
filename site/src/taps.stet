// A browser makes a tap into a click only if it's the one touch on the screen. At a table it seldom
// is, so the page presses its own buttons.
import browser

pub fn press_buttons_in(part: HTMLElement) { part.on_touchend(event => hear(event)) }

fn hear(event: TouchEvent) {
  button = button_at(event.target else return) else return
  box = button.get_bounding_client_rect()
  has_stayed = event.changed_touches.any(touch => {
    box.left <= touch.client_x <= box.right and box.top <= touch.client_y <= box.bottom
  })

  if not has_stayed { return }

  // This stops the browser's own click, in case it was going to send one.
  if event.cancelable { event.prevent_default() }
  press(button)
}

pub fn button_at(target: EventTarget) -> HTMLButtonElement? {
  target.as<Element>()?.closest("button")
}

action press(button: HTMLButtonElement) {
  overlap if running

  await button.click()
}
