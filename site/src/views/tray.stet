// The tray that a core lands in. The GPU draws the tray and the core, and this adds the words.
import icons { Icon }
import ../rules/core { Core }
import ../session
import ../story

pub view Tray(taken: Core) {
  <section id="tray" aria-label="Core sample">
    <header>
      <h2>"Core sample"</h2>
      <p id="summary">{story.summary(taken)}</p>
      <button aria-label="Put the core away" on.click={session.put_core_away()}>
        <Icon name={icons.x}/>
      </button>
    </header>
    <div id="slot"></div>
  </section>
}
