// The panel that tells of the boulder that a visitor has touched.
import icons { Icon }
import ../journey { Journey }

pub view Story(journey: Journey, on.close) {
  <section class="panel story">
    <header>
      <h2>"{journey.rock.label}, no. {(journey.number + 1).with_commas()}"</h2>
      <button class="ghost icon small" aria-label="Hide the route" on.click={on.close()}>
        <Icon name={icons.x}/>
      </button>
    </header>
    <p>{told(journey)}</p>
    <p>{compared(journey.tip_advance)}</p>
  </section>
}

fn told(journey: Journey) -> Text {
  trip = "{journey.kilometers.to_fixed(1)} km in {span(journey.years_traveled)}"
  match journey.stage {
    :carried => "It has come {trip}, and is still riding the ice."
    :rolling => "It has come {trip}, and is rolling over bare ground."
    :resting => "It came {trip}, and has lain here for {span(journey.years_in_present_rest)}."
  }
}

fn compared(tip_advance: Int) -> Text {
  if tip_advance == 0 { return "The tip is where it was when this fell." }
  change = if tip_advance < 0 { "melted back" } else { "advanced" }
  "Since it fell, the tip has {change} {tip_advance.abs().with_commas()} m."
}

fn span(years: Int) -> Text {
  if years == 0 { "under a year" } else { years.with_noun("year", "years") }
}
