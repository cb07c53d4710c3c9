// The panel that says what the glacier is doing, and keeps its accounts.
import icons { Icon }
import ../report { Report }
import ../survey { Speeds }

fn headline(speeds: Speeds) -> Str {
  // It never says anything that the figures below it, or the map, would contradict.
  claim if result.contains("flows forward") { speeds.ice > 0 }
  claim if result.contains("shrinking") { speeds.front < 0 }
  claim if result.contains("growing") { speeds.front > 0 }
  claim if result.contains("ridge") { speeds.ice > 0 and not speeds.is_at_edge }

  // There are too many ways to say that ice moves or builds a ridge to look for them all. So this
  // lists what may be said of ice that isn't moving forward, and a new wording has to be added
  // here.
  claim if speeds.ice <= 0 {
    result is "The glacier is shrinking." | "The glacier is growing."
      | "The glacier has reached the map's edge, and can go no farther." | "The tip has paused."
  }

  match speeds.trend() {
    :shrinking if speeds.ice > 0 => "The glacier is shrinking, but its ice still flows forward."
    :shrinking => "The glacier is shrinking."
    _ if speeds.is_at_edge => "The glacier has reached the map's edge, and can go no farther."
    :growing if speeds.ice > 0 => "The glacier is growing, and sweeps up any rock in its way."
    :growing => "The glacier is growing."
    :paused if speeds.ice > 0 => "The tip has paused, so the rock that arrives piles into a ridge."
    :paused => "The tip has paused."
  }
}

expect headline(Speeds { ice: 100, front: 8 }).ends_with("piles into a ridge.")

pub view Readout(report: Report) {
  <section class="panel readout">
    <header>
      <h1>"The Glacier's Conveyor"</h1>
      <span class="year muted">"Year {report.year.with_commas()}"</span>
    </header>
    <p class="headline">{headline(report.speeds)}</p>
    <dl class="speeds">
      <Speed label="The ice" meters={report.speeds.ice}/>
      <Speed label="The tip" meters={report.speeds.front}/>
    </dl>
    <p class="account muted">
      <b>{report.fallen.with_commas()}</b>" fell − "<b>{report.melted.with_commas()}</b>" melted = "
      <b>{report.ice.with_commas()}</b>" million m³ of ice"
    </p>
    <p class="account muted">
      <b>{report.riding.with_commas()}</b>
      " riding + "
      <b>{report.grounded.with_commas()}</b>
      " on the ground = "
      <b>{report.boulders.with_commas()}</b>" boulders"
    </p>
  </section>
}

view Speed(label: Str, meters: Int) {
  <div class.back={meters < 0}>
    <dt>
      "{label} "
      if meters > 0 { "moves forward" } else if meters < 0 { "melts back" } else { "is still" }
    </dt>
    <dd>
      <Icon
        name={
          if meters > 0 {
            icons.chevrons_right
          } else if meters < 0 {
            icons.chevrons_left
          } else {
            icons.pause
          }
        }
      />
      "{meters.abs()} "<small>"m a year"</small>
    </dd>
  </div>
}
