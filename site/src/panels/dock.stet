// The panel of controls.
import icons { Icon }
import widgets/dialog
import ../caretaker
import ../cliffs
import ../controls/requests
import ../controls/settings { Pace }
import ../hand { Tool }
import ../rubble { Rock }
import ../weather

table hint(tool: Tool) -> Str {
  :rubble => "Tap a cliff, or drag across the ice."
  :snow   => "Paint snow on the peaks."
  :pan    => "Drag the map, and pinch or scroll to zoom."
}

action offer_new_valley() {
  skip if running

  detail = "This valley's ridges and boulders will be left behind."
  if await dialog.confirm("Start a new valley?", detail: detail, accept: "Start") {
    requests.ask_for_new_valley()
  }
}

// The question goes with the action that asked it.
task withdraw_offer {
  run while caretaker.is_unattended

  offer_new_valley.stop()
}

fn switch_signs(are_on: Bool) {
  settings.switch_signs(are_on)
  if not are_on { requests.ask(:close_card) }
}

// What to say when the supply of boulders is running out.
fn shortage(boulders: Int) -> Text? {
  left = rubble.supply - boulders
  if left == 0 {
    return "The cliffs have no rock left. Start a new valley for more."
  }

  if left > cliffs.reserve { return none }
  "The cliffs have stopped crumbling. Tip the last of their rock, or start a new valley."
}

expect shortage(179_999) is none
expect (shortage(180_000) else "").starts_with("The cliffs have stopped")
expect (shortage(200_000) else "").starts_with("The cliffs have no rock")

pub view Dock(boulders: Int) {
  <section class="panel dock" aria-label="Controls">
    <div class="row">
      <Tools/>
      <Rocks/>
    </div>
    if shortage(boulders) is some(warning) { <p class="warning" role="status">{warning}</p> }
    <div class="row hint">
      <p>"{hint(settings.tool)} Touch any boulder to see its route."</p>
      <label>
        <input
          type="checkbox"
          role="switch"
          checked={settings.are_signs_on}
          on.change={switch_signs(checked)}
        />
        "Signs"
      </label>
    </div>
    <div class="row">
      <Climate/>
      <Paces/>
      <button class="ghost icon" aria-label="New valley" on.click={offer_new_valley()}>
        <Icon name={icons.rotate_ccw}/>
      </button>
    </div>
  </section>
}

view Tools() {
  <div class="segmented" role="group" aria-label="Tool">
    for tool in Tool.all {
      <button aria-pressed={settings.tool == tool} on.click={settings.set_tool(tool)}>
        match tool {
          :pan => { <Icon name={icons.hand}/>"Look" }
          :rubble => { <Icon name={icons.pickaxe}/>"Rubble" }
          :snow => { <Icon name={icons.snowflake}/>"Snow" }
        }
      </button>
    }
  </div>
}

// Gray gneiss is left out, since it would be lost among what falls by itself.
view Rocks() {
  <div class="rocks" role="group" aria-label="Rock">
    for rock in Rock.all {
      if rock == :gneiss { continue }
      <button
        class="plain"
        aria-label={rock.label}
        aria-pressed={settings.tool == :rubble and settings.rock == rock}
        style.background-color="rgb({rock.color >> 16} {(rock.color >> 8) & 255} {rock.color & 255})"
        on.click={settings.set_rock(rock)}
      ></button>
    }
  </div>
}

view Climate() {
  <div class="climate">
    <small class="muted">"Colder"</small>
    <output>
      "{if settings.warmth < 0.0 { "−" } else { "+" }}{settings.warmth.abs().to_fixed(1)} °C"
    </output>
    <small class="muted">"Warmer"</small>
    <input
      type="range"
      aria-label="Climate"
      min={weather.coldest}
      max={weather.warmest}
      step="0.1"
      value={settings.warmth}
      on.input={settings.set_warmth(value)}
    />
  </div>
  <label>
    <input
      type="checkbox"
      role="switch"
      checked={settings.is_climate_wandering}
      on.change={settings.let_climate_wander(checked)}
    />
    "Auto"
  </label>
}

view Paces() {
  <div class="segmented" role="group" aria-label="Speed">
    for pace in Pace.all {
      <button
        aria-label={pace.label}
        aria-pressed={settings.pace == pace}
        on.click={settings.set_pace(pace)}
      >
        match pace {
          :paused => <Icon name={icons.pause}/>
          :slow => <Icon name={icons.snail}/>
          :usual => <Icon name={icons.play}/>
          :fast => <Icon name={icons.fast_forward}/>
        }
      </button>
    }
  </div>
}
