// The exhibit's title, the year, and what's going on.
import ../session
import ../story

live age = session.shown.on_show().age()
live width = story.width(session.shown.on_show())
live newest_wood = story.newest_wood(session.shown.on_show())
live chapter = story.chapter(session.shown.on_show())

pub view Plaque() {
  <header class="plaque">
    <div class="panel">
      <h1>"One Ring a Year"</h1>
      <div id="date">
        <p id="year">{story.calendar_year(@age - 1)}</p>
        if session.is_looking_back {
          <p id="looking-back">"Looking back from {story.calendar_year(session.newest_year)}"</p>
        }
      </div>
      <dl>
        <div><dt>"Rings"</dt><dd id="age">{@age}</dd></div>
        <div><dt>"Across"</dt><dd>{@width}</dd></div>
        <div><dt>"New wood"</dt><dd id="wood">{@newest_wood}</dd></div>
      </dl>
      <p id="story" role="status">{@chapter.caption}</p>
    </div>
    <div id="portrait" role="img" aria-label="The whole tree, seen from the side"></div>
  </header>
}
