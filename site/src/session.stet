// The page's state, and the loop that moves and draws it.
import browser
import gpu
import graphics
import page
import ./camera { Area, Camera }
import ./draw/scene { Scene }
import ./exhibit { Exhibit, Pace }
import ./rules/plane { point }
import ./rules/weather { Rain }

// The first tree has a head start, so that there are rings to look at from the first moment.
const head_start = 30

pub var shown = Exhibit(1, head_start)
pub var has_gpu: Bool? = none
var screen: HTMLCanvasElement? = none

pub fn attach(canvas: HTMLCanvasElement) { @screen = canvas }

pub fn set_rain(rain: Rain) { @shown.rain = rain }
pub fn set_pace(pace: Pace) { @shown.pace = pace }
pub fn plant() { @shown.replant() }

// A browser may take its GPU away, as after a long sleep, and then have none for a while.
task find_gpu {
  loop {
    @has_gpu = await gpu.start()
    if @has_gpu == true {
      await gpu.lost()
      @has_gpu = none
    }

    await sleep(2s)
  }
}

task play {
  run while @has_gpu == true and @screen is some(canvas)

  var picture = Scene()
  var last_frame = await Window.next_frame()
  var eye = Camera.framing(@shown.tree.nodes, area_of("#stage"))
  loop {
    now = await Window.next_frame()

    // A hidden tab gets no frames, so the gap is limited.
    seconds = ((now - last_frame) / 1000.0).clamp(0.0, 0.25)
    last_frame = now
    @shown.step(seconds)
    eye.follow(@shown.tree.nodes, area_of("#stage"), seconds)
    graphics.resize_to_display(canvas)
    picture.draw(canvas, @shown, eye, area_of("canvas").size)
  }
}

// The style sheet lays the page out, and the GPU draws wherever it has left room.
fn area_of(selector: Str) -> Area {
  box = page.rect(selector) else page.Rect { x: 0.0, y: 0.0, width: 0.0, height: 0.0 }
  size = point(box.width, box.height)
  Area { center: point(box.x, box.y) + size / 2.0, size }
}
