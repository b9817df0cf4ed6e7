// The canvas lies behind everything else, so it gets any touch whose target has just gone.
import browser
import page { Rect }
import ./rules/plane { point }
import ./taps
import ./vacancies { Vacancies }

const parts_that_go = ["#question", "#tray", "#years"]

var vacated = Vacancies()

pub fn is_stray(event: PointerEvent) -> Bool {
  @vacated.covers(point(event.client_x, event.client_y), event.time_stamp)
}

fn vacate(box: Rect) { @vacated.add(box, window.performance.now()) }

task watch_parts {
  for selector in parts_that_go { watch(selector) }
}

action watch(selector: Text) {
  overlap if running

  var stood: Rect? = none
  await page.watch_rect(selector, found => {
    if found is none and stood is some(box) { vacate(box) }
    stood = found
  })
}

// A button can also move from under a double tap, when someone else closes a part beside it.
task watch_buttons {
  document.on_pointerup(event => {
    button = taps.button_at(event.target else return) else return
    box = button.get_bounding_client_rect()
    vacate(Rect { x: box.x, y: box.y, width: box.width, height: box.height })
  })
}
