// What has been asked of the exhibit. It waits here for the next frame.
import ../hand { Touch }
import ../landmark { Topic }
import ./settings

// `tour` has the signs that are showing, and `close_all` also sends the tour back to its start.
pub type Request =
  | touch(Touch)
  | hide_route
  | open_card(Topic)
  | close_card
  | tour(List<Topic>)
  | close_all
  | new_valley

var waiting: List<Request> = []

pub fn ask(request: Request) {
  proved require request is not :new_valley

  @waiting.push(request)
}

// This can't be undone, so it has a function of its own, and app.stet limits who may call it.
pub fn ask_for_new_valley() {
  settings.let_climate_wander(true)
  @waiting.push(:new_valley)
}

pub fn take_all() -> List<Request> { replace(edit @waiting, []) }
