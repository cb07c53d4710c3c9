// The panel of controls.
import icons { Icon }
import ../controls { Pace }
import ../weather

pub view Dock() {
  <section class="panel dock" aria-label="Controls">
    <div class="row">
      <Climate/>
      <Paces/>
    </div>
  </section>
}

view Climate() {
  <div class="climate">
    <small class="muted">"Colder"</small>
    <output>
      "{if controls.warmth < 0.0 { "−" } else { "+" }}{controls.warmth.abs().to_fixed(1)} °C"
    </output>
    <small class="muted">"Warmer"</small>
    <input
      type="range"
      aria-label="Climate"
      min={weather.coldest}
      max={weather.warmest}
      step="0.1"
      value={controls.warmth}
      on.input={controls.set_warmth(value)}
    />
  </div>
  <label>
    <input
      type="checkbox"
      role="switch"
      checked={controls.is_climate_wandering}
      on.change={controls.let_climate_wander(checked)}
    />
    "Auto"
  </label>
}

view Paces() {
  <div class="segmented" role="group" aria-label="Speed">
    for pace in Pace.all {
      <button
        aria-label={pace.label}
        aria-pressed={controls.pace == pace}
        on.click={controls.set_pace(pace)}
      >
        match pace {
          :paused => <Icon name={icons.pause}/>
          :slow => <Icon name={icons.snail}/>
          :usual => <Icon name={icons.play}/>
          :fast => <Icon name={icons.fast_forward}/>
        }
      </button>
    }
  </div>
}
