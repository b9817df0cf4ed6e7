// The mark at the pith that a core is dragged from, and the years that follow the finger.
import ../rules/core { Core }
import ../rules/plane
import ../session
import ../story

pub view Handle() {
  live center = session.eye.to_screen(plane.pith)
  live tips = session.touching.holding(:core, session.eye)

  <div id="pith" style.left="{@center.x}px" style.top="{@center.y}px"></div>
  for i, tip in @tips key i { <Reading tip={tip}/> }
}

view Reading(tip: plane.Point) {
  live summary = story.summary(Core(session.shown.on_show(), tip))
  live at = session.eye.to_screen(tip)

  <p class="reading" style.left="{@at.x}px" style.top="{@at.y}px">{@summary}</p>
}
