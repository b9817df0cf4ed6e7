// The page: one canvas for the whole picture, with the words and controls laid over it.
import browser
import extra/zoomable/buttons
import ./exhibit { Exhibit }
import ./hands { Hands }
import ./hints
import ./rules/fencing
import ./rules/tree { Tree }
import ./session
import ./taps
import ./tidying
import ./views/controls { Controls }
import ./views/handle { Handle }
import ./views/new_seed
import ./views/plaque { Plaque }
import ./views/timeline { Timeline }
import ./views/tray { Tray }

// After the first, a tree is started only by "Start over", or by a frame that tidies the table.
claim never uses Tree.new except [session.first_exhibit, new_seed.start_over, tidying.step_and_tidy]

// Every frame goes through the tidying, whose claims say what a frame may do.
claim never uses Exhibit.step except [tidying.step_and_tidy]

// Only the lifting of a finger lets go of the years, and the hands see that it's the last one. An
// outage lifts them all, and an earlier year lifts those that could change the tree.
claim never uses Exhibit.release_time except [
  Hands.let_go_of_finger,
  Hands.lose_sight,
  Hands.choose_year,
]

// Visitors reach the tree only through the hands, which do nothing while it can't be seen.
claim never uses Tree.scorch except [Hands.slide, Hands.press_key, Exhibit.step]
claim never uses Tree.push except [Hands.slide, Hands.press_key, Exhibit.step]
claim never uses Tree.press_post except [Hands.lift, Hands.press_key, Exhibit.step]
claim never uses Tree.pull_post except [Hands.lift, Hands.press_key]
claim never uses Exhibit.pull_core except [Hands.lift, Hands.press_key]

// No touch gets round the check for stray ones.
claim never uses Hands.press except [session.press]

// Only the hands choose a year, so that they can let go of any finger that could change the tree.
claim never uses Exhibit.choose_year except [Hands.choose_year]

// The tree alone says where a post goes, so one that's shown is one that it would take.
claim never uses fencing.resting_place except [Tree.place_for_post]

live can_zoom_in = session.eye.can_zoom_in()
live is_zoomed = session.eye.is_zoomed()
live hint = hints.current(session.tool, session.touching, session.shown)
live sample = session.shown.sample

view Page() {
  <main
    class="dark"
    on.mount={taps.press_buttons_in(element)}
    on.input={session.notice_visitor()}
    on.wheel={session.notice_visitor()}
    on.pointerup={session.lift_year(event)}
    on.pointercancel={session.lift_year(event)}
  >
    <canvas
      role="img"
      aria-label="A sawn pine trunk, seen from above. The arrow keys use the chosen tool on each side."
      tabindex="0"
      on.keydown={session.press_key(event)}
      on.mount={session.attach(element)}
      on.pointerdown={session.press(event)}
      on.pointermove={session.slide(event)}
      on.pointerup={session.lift(event)}
      on.pointercancel={session.cancel(event)}
      on.wheel.prevent={session.turn_wheel(event)}
      on.contextmenu={event.prevent_default()}
    ></canvas>
    if session.has_gpu == true { <Handle/> }
    <Plaque/>
    <div id="stage">
      if session.is_waiting_for_picture {
        <p class="panel" role="status">"Waiting for the picture…"</p>
      } else if session.has_gpu == false {
        <p class="alert">"This exhibit needs a browser with WebGPU."</p>
      } else {
        <p id="hint">{@hint.for_touch}</p>
        <p id="keys">{@hint.for_keys}</p>
        <buttons.Buttons
          can_zoom_in={@can_zoom_in}
          can_zoom_out={@is_zoomed}
          on.zoom={session.zoom_by(value)}
        />
      }
    </div>
    <Timeline/>
    <div id="side">
      <Controls/>
      <new_seed.Question/>
    </div>
    if @sample is some(sample) {
      <Tray taken={sample.taken} pulled_at={sample.pulled_at}/>
    }
  </main>
}
