// "New seed", and the question that it asks before it ends everyone's tree.
import icons { Icon }
import ../session
import ./focus

const time_to_answer = 8s

// The question stands for as long as this runs.
action ask() {
  restart if running

  focus.enter("keep", "new-seed")
  await sleep(time_to_answer)
  focus.leave("question", "new-seed")
}

fn drop_question() {
  focus.leave("question", "new-seed")
  ask.stop()
}

pub fn start_over() {
  drop_question()
  session.plant()
}

pub view NewSeed() {
  <button id="new-seed" aria-expanded={ask.running} on.click={ask()}>
    <Icon name={icons.sprout}/>
    "New seed"
  </button>
}

pub view Question() {
  if ask.running {
    <div id="question" class="panel" on.keydown.escape={drop_question()}>
      <p role="alert">"End this tree for everyone?"</p>
      <button class="danger" on.click={start_over()}>"Start over"</button>
      <button id="keep" on.click={drop_question()}>"Keep this tree"</button>
    </div>
  }
}
