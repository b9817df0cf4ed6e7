// The buttons and the rain dial.
import icons { Icon }
import ../exhibit { Pace }
import ../rules/weather
import ../session
import ../tools { Tool }
import ./new_seed { NewSeed }

live rain = session.shown.dial.setting
live pace = session.shown.pace

table tool_icon(choice: Tool) -> icons.Drawing {
  :core => icons.drill
  :fire => icons.flame
  :lean => icons.hand
  :post => icons.fence
  :look => icons.search
}

table pace_icon(choice: Pace) -> icons.Drawing {
  :paused => icons.pause
  :steady => icons.play
  :fast   => icons.fast_forward
}

pub view Controls() {
  <aside class="controls panel" aria-label="Controls">
    <div class="tools" role="group" aria-label="Tools">
      for choice in Tool.all {
        <button aria-pressed={session.tool == choice} on.click={session.choose(choice)}>
          <Icon name={tool_icon(choice)}/>
          {choice.label}
        </button>
      }
    </div>
    <RainDial/>
    <div class="paces" role="group" aria-label="Time">
      for choice in Pace.all {
        <button
          aria-label={choice.label}
          aria-pressed={@pace == choice}
          on.click={session.set_pace(choice)}
        >
          <Icon name={pace_icon(choice)}/>
        </button>
      }
    </div>
    <NewSeed/>
  </aside>
}

view RainDial() {
  <div class="rain">
    <Icon name={icons.sun}/>
    <span id="spell">{weather.spell(@rain).label}</span>
    <Icon name={icons.cloud_rain}/>
    <input
      type="range"
      aria-label="Rain"
      min="0"
      max="100"
      value={@rain}
      on.input={session.set_rain(value)}
    />
  </div>
}
