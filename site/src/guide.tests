import ./climate
import ./engine
import ./weather

// A frame passes each month, and the panels are where the styles put them in this window.
test "through a cycle of climate every sign is shown, and none jitters" {
  set_time_limit(4m)
  (window, screen) =
    (Viewport { width: 1280.0, height: 720.0 }, Area { left: 0, top: 0, right: 1280, bottom: 720 })
  covered = [
    Area { left: 12, top: 12, right: 242, bottom: 54 },
    Area { left: 808, top: 12, right: 1268, bottom: 171 },
    Area { left: 748, top: 551, right: 1268, bottom: 708 },
  ]

  var running = engine.start(), marks = List<Landmark>(), posted = List<Sign>(), snow_line = 2460.0
  var hops = 0, turned_in = Map<Topic, Int>(), headings = Map<Topic, Int>()
  for _ in 0..250 * 12 {
    warmth = climate.warmth_in(engine.month(running))
    engine.pass_month(edit running, warmth)
    snow_line += (weather.snow_line(warmth) - snow_line) * 0.1
    marks = engine.landmarks(running, snow_line).map(mark => mark.gliding(marks, 0.05))
    next = signpost.arrange(marks.map(mark => wish_for(mark, window)), screen, covered, posted)
    expect next.size == marks.size >= 4
    for sign in next {
      before = posted.first_where(other => other.topic == sign.topic) else continue
      if sign.pose != before.pose { hops += 1 }
      heading = (sign.dot.left - before.dot.left).clamp(-1, 1)
      if heading == 0 { continue }
      if headings.get(sign.topic) == -heading {
        // The climate turns a sign round now and then, but never twice in a second.
        expect engine.month(running) - (turned_in.get(sign.topic) else 0) > 20
        turned_in[sign.topic] = engine.month(running)
      }

      headings[sign.topic] = heading
    }

    posted = next
  }

  // That's two and a half minutes at the usual speed.
  expect hops < 10
}
