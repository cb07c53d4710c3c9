import ./fixtures { bare_ground }

const quarry = Crag { place: vec2(150, 20), rock: :slate }
const bare = bare_ground()

fn count_near(fallen: Rubble, crag: Crag) -> Int {
  fallen.boulders.count(
    boulder => boulder.rock == crag.rock and (boulder.at.place() - crag.place).length() < 1
  )
}

test "each crag keeps shedding its own rock, and a visitor's rockfall ends after fifteen years" {
  var cliffs = Cliffs([]), fallen = Rubble()
  cliffs.start_rockfall(quarry, 0)
  for month in 1..=300 { cliffs.crumble(edit fallen, bare, month) }
  expect count_near(fallen, quarry) == 180
  expect crags.all(crag => count_near(fallen, crag) == 75)
}

test "the last of the supply is saved for visitors" {
  var cliffs = Cliffs([]), fallen = Rubble()
  for _ in 0..rubble.supply - reserve { crags[0].shed(edit fallen, bare, 0) }
  cliffs.start_rockfall(quarry, 0)
  for month in 1..=10 { cliffs.crumble(edit fallen, bare, month) }
  expect count_near(fallen, quarry) == 10
  expect fallen.boulders.size == rubble.supply - reserve + 10
}

test "a thirteenth rockfall stops the oldest, and no other" {
  var cliffs = Cliffs([]), fallen = Rubble()
  quarries = List.filled_by(13, k => Crag { place: vec2(100 + F32(k) * 5, 20), rock: :quartz })
  for crag in quarries { cliffs.start_rockfall(crag, 0) }
  cliffs.crumble(edit fallen, bare, 1)
  expect count_near(fallen, quarries[0]) == 0
  expect quarries[1..].all(crag => count_near(fallen, crag) == 1)
}
