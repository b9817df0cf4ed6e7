// The tray that a core lands in. The GPU draws the tray and the core, and this adds the words.
import icons { Icon }
import ../labels { Placed }
import ../rules/core { Core }
import ../session
import ../story
import ./focus
import ./year_list { YearList }

// The style sheet makes the core about five letters thick.
const letters_thick = 5.0

pub view Tray(taken: Core, pulled_at: F64) {
  var is_listing = false
  live letter = 1.0 / (session.slot_shape * letters_thick)
  live flags = labels.arranged(labels.all(taken), @letter)

  fn open_list() {
    @is_listing = true
    focus.enter("rows", "year-by-year")
  }

  fn close_list() {
    focus.leave("years", "year-by-year")
    @is_listing = false
  }

  <section id="tray" aria-label="Core sample">
    <header>
      <h2>"Core sample"</h2>
      <div id="findings">
        <p id="summary">{story.summary(taken)}</p>
        <Finding taken={taken}/>
      </div>
      <button id="year-by-year" aria-expanded={@is_listing} on.click={open_list()}>
        <Icon name={icons.list}/>
        "Year by year"
      </button>
      <button aria-label="Put the core away" on.click={session.put_core_away()}>
        <Icon name={icons.x}/>
      </button>
    </header>
    // Each new core's labels wait for it to land.
    <div id="slot" key="{pulled_at}">
      <Rod taken={taken}/>
      for tick in labels.ticks(taken, @flags, @letter) {
        <span class="tick" style.left="{tick.at * 100.0}%">{tick.calendar_year}</span>
      }
      <ul aria-label="Events">
        for i, placed in @flags key i {
          <Flag placed={placed}/>
        }
      </ul>
    </div>
  </section>
  if @is_listing { <YearList taken={taken} on.close={close_list()}/> }
}

view Finding(taken: Core) {
  if story.finding(taken, session.year_on_show) is some(words) { <p id="finding">{words}</p> }
}

// This lies over the picture of the core, to take its touches and mark the plaque's year.
view Rod(taken: Core) {
  fn year_under(event: PointerEvent) -> Size { taken.year_at(event.x / event.width * taken.length) }

  <div
    id="rod"
    on.pointerdown={session.press_year(event, year_under(event))}
    on.pointermove={session.slide_year(event, year_under(event))}
  >
    for i, (from, to) in labels.stretches_of(taken, session.year_on_show) key i {
      <i style.left="{(from + to) * 50.0}%" style.width="{(to - from) * 100.0}%"></i>
    }
  </div>
}

view Flag(placed: Placed) {
  label = placed.label

  <li
    class="flag {label.topic.name}"
    class.below={label.topic.is_below}
    class.raised={placed.spot?.row == 1}
  >
    <i style.left="{label.mark() * 100.0}%" style.width="{(label.to - label.from) * 100.0}%"></i>
    if placed.spot is some(spot) {
      <svg viewBox="0 0 1 2.55" preserveAspectRatio="none" aria-hidden="true">
        <polyline points={line_to(spot, label)}/>
      </svg>
      <button
        class="plain"
        style.left="{spot.left * 100.0}%"
        style.right="{(1.0 - spot.right) * 100.0}%"
        on.click={session.choose_year(label.first)}
      >
        {label.text()}
      </button>
    } else {
      <span class="sr-only">{label.text()}</span>
    }
  </li>
}

// Its heights are in rem from the core, and go with the style sheet's rows.
fn line_to(spot: labels.Spot, label: labels.Label) -> Text {
  if label.topic.is_below { return "{label.mark()},0 {spot.tie},1.3" }
  near = "{label.mark()},0.3 {spot.stem},1.05"
  if spot.row == 0 { near } else { "{near} {spot.stem},2.25 {spot.tie},2.55" }
}
