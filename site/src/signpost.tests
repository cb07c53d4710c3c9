const screen = Area { left: 0, top: 0, right: 800, bottom: 600 }

fn wish(topic: Topic, x: Int, y: Int) -> Wish { Wish { topic, x, y, width: 100 } }

fn shown(signs: [Sign]) -> List<Topic> { signs.map(sign => sign.topic) }

test "a place that's off the screen or under a panel has no sign" {
  panel = Area { left: 500, top: 0, right: 800, bottom: 200 }
  wishes = [wish(:tip, 600, 100), wish(:snow_line, -20, 300), wish(:stripe, 480, 100)]
  [sign] = arrange(wishes, screen, [panel], []) else panic("one is in view")
  expect sign.topic == :stripe
    and sign.dot == Area.around(480, 100, 5, 5)
    and sign.board.right < 500
}

// The places are all in one spot, in a strip that has room for one board on each side of it.
test "the oldest ridge gives way first, and Tip last" {
  order = [Topic.ridge(55), :ridge(98), :stripe, :snow_line, :tip]
  wishes = order.map(topic => wish(topic, 150, 15))
  strip = Area { left: 0, top: 0, right: 300, bottom: 30 }
  var signs = List<Sign>()
  for count in 2..=5 {
    signs = arrange(wishes[..count], strip, [], signs)
    expect shown(signs) == [order[count - 1], order[count - 2]]
  }

  expect shown(arrange(wishes, Area { ..strip, right: 200 }, [], signs)) == [:tip]
}

test "a board keeps off a ridge's crest" {
  crest = List.filled_by(11, k => Area.around(400, 200 + k * 20, 8, 8))
  [sign] = arrange([Wish { ..wish(:ridge(98), 400, 300), crest }], screen, [], []) else panic("one")
  expect crest.all(area => area.is_clear_of(sign.board))
}

test "a sign that has had to move stays there, though its place wobbles" {
  panel = Area { left: 0, top: 0, right: 800, bottom: 250 }
  var signs = List<Sign>(), seen = Set<Pose>()
  for y in [300, 299, 298, 299, 300, 298, 301, 297, 305] {
    signs = arrange([wish(:tip, 400, y)], screen, [panel], signs)
    _ = seen.add(signs[0].pose)
  }

  expect seen.size == 2
}

test "however the places crowd together, the signs soon stand still" (places: List<(u8, u8)>) {
  wishes = List.filled_by(min(places.size, 8), k => {
    wish(:ridge(k), 250 + Int(places[k].0), 170 + Int(places[k].1))
  })

  var signs = List<Sign>()
  for _ in 0..3 { signs = arrange(wishes, screen, [], signs) }
  expect arrange(wishes, screen, [], signs) == signs
}
