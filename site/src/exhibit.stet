// Runs the valley by the page's clock, and draws it.
import browser
import graphics
import ./climate
import ./contour { Segment }
import ./controls/camera
import ./controls/requests
import ./controls/settings
import ./draw/scene { Scene, Shot }
import ./engine { Engine }
import ./journey { Journey }
import ./landmark { Landmark, Topic }
import ./report { Report }
import ./weather

// The shaders' clock starts again each hour, before an F32 gets too coarse to animate by.
const clock_period = 3600.0

// `unspent` is the part of a month that has passed on the screen, but not yet in the valley.
// `snow_line` is where the snow is drawn, which eases toward the climate's. `marks` are where the
// signs point while they're on. `card` is the sign that's being explained, and `toured` is the one
// that the tour has reached.
pub unique type Exhibit {
  engine: Engine,
  unspent: F64 = 0.0,
  seconds: F64 = 0.0,
  chosen_at: F64 = 0.0,
  snow_line: F64 = weather.snow_line(0.0),
  pub readonly marks: List<Landmark>,
  pub readonly card: Topic? = none,
  toured: Topic? = none,
}
  // One card or boulder's story is open at a time.
  claim @card is none or not engine.has_chosen(@engine)

pub fn Exhibit.new() -> Exhibit {
  started = engine.start()
  Exhibit { marks: engine.landmarks(started, weather.snow_line(0.0)), engine: started }
}

pub fn Exhibit.advance(edit self, seconds: F64) {
  // A frame keeps every boulder and the ice's accounts, unless a new valley has been asked for.
  claim @engine.continues(old @engine)
    or any requests.take_all() returned asked { asked.has(:new_valley) }

  // A card never outlasts its place.
  claim if @card is some(topic) {
    any mark in @marks { mark.topic == topic }
  }

  for request in requests.take_all() { @grant(request) }

  @seconds += seconds
  @unspent += seconds * settings.pace.months_a_second
  settings.suggest_warmth(climate.warmth_in(engine.month(@engine)))
  while @unspent >= 1.0 {
    engine.pass_month(edit @engine, settings.warmth)
    @unspent -= 1.0
  }

  @snow_line += (weather.snow_line(settings.warmth) - @snow_line) * seconds * 2.0
  @marks = engine.landmarks(@engine, @snow_line).map(mark => mark.gliding(@marks, seconds))
  if not settings.are_signs_on { @marks.clear() }
  if not @marks.any(mark => @card == mark.topic) { @card = none }
}

fn Exhibit.grant(edit self, request: requests.Request) {
  claim request is :new_valley or @engine.continues(old @engine)
  claim if request is :new_valley | :close_all { @card is none and not engine.has_chosen(@engine) }

  // Only a touch on the map or a new valley changes anything in the valley.
  claim request is :touch(_) | :new_valley or @engine.has_same_valley(old @engine)

  before = @journey()?.number
  match request {
    :touch(touch) => engine.apply(edit @engine, touch, F32(@unspent))
    :hide_route => engine.forget_boulder(edit @engine)
    :open_card(topic) => @show_card(topic)
    :close_card => @card = none
    :tour(signs) => @go_on_tour(signs)
    :close_all => {
      @show_card(none)
      @toured = none
    }
    :new_valley => {
      engine.start_again(edit @engine)
      @card = none
    }
  }

  if engine.has_chosen(@engine) { @card = none }
  if @journey()?.number != before { @chosen_at = @seconds }
}

// This closes whatever was open.
fn Exhibit.show_card(edit self, topic: Topic?) {
  engine.forget_boulder(edit @engine)
  @card = topic
}

// Opens the next sign's card. After the last comes a boulder, if there's one to show.
fn Exhibit.go_on_tour(edit self, signs: [Topic]) {
  next = signs.first_where(topic => @toured.map(last => topic.follows(last)) else true)
  if next is none and engine.choose_traveler(edit @engine) {
    (@card, @toured) = (none, none)
  } else {
    @toured = if next is none { signs.first() } else { next }
    @show_card(@toured)
  }
}

pub fn Exhibit.journey(self) -> Journey? { engine.chosen_journey(@engine) }

pub fn Exhibit.boulder_count(self) -> Int { engine.boulder_count(@engine) }

pub fn Exhibit.figures(self) -> Report { engine.figures(@engine) }

fn Exhibit.dashed_line(self) -> List<Segment> {
  if not settings.are_signs_on { return [] }
  engine.snow_line(@engine, @snow_line, @marks.first_where(mark => mark.topic == :snow_line)?.place)
}

pub fn Exhibit.new_scene(self, canvas: HTMLCanvasElement) -> Scene {
  graphics.resize_to_display(canvas)
  Scene(@engine, canvas)
}

pub fn Exhibit.draw(self, edit picture: Scene, canvas: HTMLCanvasElement) {
  graphics.resize_to_display(canvas)
  camera.measure_window()
  picture.follow(@engine, @unspent)
  picture.draw(canvas, @journey(), @dashed_line(), Shot {
    lens: camera.window.lens(),
    seconds: F32(@seconds.floor_mod(clock_period)),
    route_seconds: F32((@seconds - @chosen_at).floor_mod(clock_period)),
    snow_line: F32(@snow_line),
  })
}
