// The "Year" slider, marked with the tree's events, and the buttons that go with it.
import icons { Icon }
import ../session
import ../story

live events = session.shown.tree.events

// A button that has nothing to do isn't disabled, since that would drop the keyboard's focus.
pub view Timeline() {
  <section id="timeline" class="panel" aria-label="Looking back">
    <button
      aria-label="Earlier"
      aria-disabled={session.year_on_show == 0}
      on.click={if session.year_on_show > 0 { session.choose_year(session.year_on_show - 1) }}
    >
      <Icon name={icons.chevron_left}/>
      <span>"Earlier"</span>
    </button>
    <Slider/>
    <button
      aria-label="Later"
      aria-disabled={not session.is_looking_back}
      on.click={if session.is_looking_back { session.choose_year(session.year_on_show + 1) }}
    >
      <span>"Later"</span>
      <Icon name={icons.chevron_right}/>
    </button>
    <button
      id="now"
      aria-disabled={not session.is_looking_back}
      on.click={if session.is_looking_back { session.choose_year(session.newest_year) }}
    >
      "Now"
    </button>
  </section>
}

fn year_under(event: PointerEvent) -> Size {
  (event.x / event.width * F64(session.newest_year)).round().to_int_clamped(0, session.newest_year)
}

// The browser's slider has the keys. The page follows a finger itself, so that it can let go of
// one.
view Slider() {
  (first, last) = (story.calendar_year(0), story.calendar_year(session.newest_year))

  <div
    id="track"
    on.pointerdown={session.press_year(event, year_under(event))}
    on.pointermove={session.slide_year(event, year_under(event))}
  >
    <Marks/>
    <input
      type="range"
      aria-label="Year"
      min={first}
      max={last}
      value={story.calendar_year(session.year_on_show)}
      on.input={session.choose_year(value - first)}
    />
    <p aria-hidden="true"><span>{first}</span><span>"Year"</span><span>{last}</span></p>
  </div>
}

// A year has up to five events, and the later ones have shorter marks so that they all show.
view Marks() {
  for i, happened in @events key i {
    <i
      class="mark {happened.happening.name}"
      style.left="{F64(happened.year) / F64(max(session.newest_year, 1)) * 100.0}%"
      style.--lane={@events[max(i - 4, 0)..i].count(other => other.year == happened.year)}
    ></i>
  }
}
