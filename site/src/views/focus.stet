// The keyboard's focus, for a part that a button opens. Parts and buttons are named by their ids.
import page

// There's only one focus, so a tap doesn't take it from someone who's using the keyboard.
pub fn enter(part: Str, opener: Str) {
  if not page.exists(":focus-visible:not(#{opener})") { Window.focus(part) }
}

pub fn leave(part: Str, opener: Str) {
  if page.exists("#{part}:focus-within") { Window.focus(opener) }
}
