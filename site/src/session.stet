// The page's state, and the loop that moves and draws it.
import browser
import gpu
import graphics
import page
import extra/gestures
import ./camera { Area, Camera }
import ./draw/scene { Layout, Scene }
import ./exhibit { Exhibit, Pace }
import ./hands { Hands }
import ./keyboard
import ./rules/plane { Point, point }
import ./rules/weather { Rain }
import ./stray_taps
import ./tidying
import ./tools { Tool }

// The first tree has a head start, so that there are rings to look at from the first moment.
const head_start = 30

// A touch within this many pixels of the pith starts a core, whichever tool is chosen.
const handle_radius = 24.0

pub var shown = first_exhibit()
pub var tool = Tool.core
pub var eye = Camera.framing([], Area { center: plane.zero, size: plane.zero })
pub var touching = Hands(can_see: false)
pub var has_gpu: Bool? = none
var has_lost_gpu = false
var screen: HTMLCanvasElement? = none

// The fingers that came down with Look closer, which move the camera and never reach the hands.
var camera_fingers = gestures.Pointers.new()

// The length of the core in the tray, over its thickness.
pub var slot_shape = 30.0

// Like every `year` in the program, these count from 0. story.calendar_year gives the plaque's.
pub live year_on_show = @shown.year_on_show()
pub live newest_year = @shown.tree.age() - 1

pub live choice_count = @shown.hindsight.choice_count
pub live is_looking_back = @shown.is_looking_back()
pub live is_waiting_for_picture = @has_lost_gpu and not @touching.can_see

fn first_exhibit() -> Exhibit { Exhibit(1, head_start) }

pub fn attach(canvas: HTMLCanvasElement) { @screen = canvas }

pub fn notice_visitor() { @shown.notice_visitor() }
pub fn set_rain(rain: Rain) { @shown.set_rain(rain) }
pub fn zoom_by(factor: F64) { @eye.zoom_by(factor) }
pub fn put_core_away() { @shown.put_core_away() }
pub fn choose(chosen: Tool) { @tool = chosen }

pub fn set_pace(pace: Pace) {
  @touching.year_finger.let_go()
  @shown.pace = pace
}

pub fn plant() {
  @touching.year_finger.let_go()
  @shown.replant()
  zoom_by(0.0)
}

pub fn choose_year(chosen: Size) { @touching.choose_year(edit @shown, chosen) }

pub fn press_year(event: PointerEvent, under: Size) {
  if event.button == 0 { @touching.press_year(edit @shown, event.id, under) }
}

pub fn slide_year(event: PointerEvent, under: Size) {
  @touching.slide_year(edit @shown, event.id, under)
}

pub fn lift_year(event: PointerEvent) { @touching.year_finger.lift(event.id) }

fn pixel_of(event: PointerEvent) -> Point { point(event.x, event.y) }

pub fn press(event: PointerEvent) {
  claim before Hands.press(_, _, _, _, _, _) { last stray_taps.is_stray returned false }

  if event.button != 0 or not @touching.can_see or stray_taps.is_stray(event) { return }
  is_on_handle = plane.distance(pixel_of(event), @eye.to_screen(plane.pith)) < handle_radius
  joins_pinch = @tool == :look and @camera_fingers.count() > 0
  held: Tool = if is_on_handle and not joins_pinch { :core } else { @tool }
  if held == :look {
    @camera_fingers.press(event)
  } else {
    @touching.press(edit @shown, @eye, event.id, held, pixel_of(event))
  }
}

pub fn slide(event: PointerEvent) {
  if @camera_fingers.move(event) is some(motion) { move_camera(motion) }
  @touching.slide(edit @shown, @eye, event.id, pixel_of(event))
}

pub fn lift(event: PointerEvent) {
  was_tap = @camera_fingers.lift(event)
  if was_tap {
    move_camera(gestures.Motion { x: event.x, y: event.y, scale: 2.0 })
  }

  @touching.lift(edit @shown, @eye, event.id)
}

pub fn cancel(event: PointerEvent) {
  @camera_fingers.cancel(event)
  @touching.let_go_of_finger(edit @shown, event.id)
}

pub fn turn_wheel(event: PointerEvent) { move_camera(gestures.wheel(event, always_zooms: true)) }

pub fn press_key(event: KeyEvent) {
  side = keyboard.side_for(event.key) else return
  if @tool != :look {
    @touching.press_key(edit @shown, @tool, side, event.repeat, has_shift: event.shift)
  } else if @touching.can_see {
    @eye.pinch(side * 80.0, plane.zero, 1.0)
  }
}

fn move_camera(motion: gestures.Motion) {
  notice_visitor()
  to = point(motion.x, motion.y)
  @eye.pinch(to - point(motion.dx, motion.dy), to, motion.scale)
}

task listen_for_visitors {
  // A screen reader presses a button with a click alone.
  document.on_click(_ => notice_visitor())

  // This hears a press, a key or a scroll anywhere, even one that doesn't bubble.
  loop {
    _ = await Window.wait_for_input(false)
    notice_visitor()
  }
}

// A browser may take its GPU away, as after a long sleep, and then have none for a while.
task find_gpu {
  loop {
    @has_gpu = await gpu.start()
    if @has_gpu == true {
      await gpu.lost()
      (@has_gpu, @has_lost_gpu) = (none, true)
      @touching.lose_sight(edit @shown)
      @camera_fingers = gestures.Pointers.new()
    }

    await sleep(2s)
  }
}

task play {
  run while @has_gpu == true and @screen is some(canvas)

  var picture = Scene()
  var last_frame = await Window.next_frame()
  @eye = Camera.framing(@shown.tree.nodes, area_of("#stage"))
  loop {
    graphics.resize_to_display(canvas)
    room = layout()
    if room.slot.size.y > 0.0 { @slot_shape = max(room.slot.size.x / room.slot.size.y, 1.0) }
    picture.draw(canvas, @shown, @touching, @eye, room)
    now = await Window.next_frame()

    // The first picture waits for its shaders, so it isn't on the screen until the next frame.
    if not @touching.can_see { @touching.gain_sight() }

    // A hidden tab gets no frames, so the gap is limited.
    seconds = ((now - last_frame) / 1000.0).clamp(0.0, 0.25)
    last_frame = now
    tidying.step_and_tidy(edit @shown, edit @eye, edit @tool, seconds)

    // The face holds still under a finger.
    if not @shown.is_held() { @eye.follow(@shown.tree.nodes, area_of("#stage"), seconds) }
  }
}

// The style sheet lays the page out, and the GPU draws wherever it has left room.
fn layout() -> Layout {
  Layout {
    window_size: area_of("canvas").size,
    portrait: area_of("#portrait"),
    tray: area_of("#tray"),
    slot: area_of("#slot"),
  }
}

fn area_of(selector: Str) -> Area {
  box = page.rect(selector) else page.Rect { x: 0.0, y: 0.0, width: 0.0, height: 0.0 }
  size = point(box.width, box.height)
  Area { center: point(box.x, box.y) + size / 2.0, size }
}
