// Whether anyone is using the exhibit, and what it should do for itself when nobody is. Times are
// in milliseconds, and only count from one frame of the picture to the next.
import ./cliffs
import ./rubble

// The page is unattended after this long without use.
const patience = 120_000

// A full valley's notice shows for this long before it's replaced.
const countdown = 15_000

// The tour goes on to its next stop this often.
const tour_interval = 15_000

// A longer wait between two frames is a stall or a sleep, and only counts for this much.
const longest_frame = 1000

// Something that can be held down.
pub type Contact = pointer(id: Int) | key(code: Text)

// To tidy is to put the controls back to how the page opens, and to tour is to open the next card
// or story. To warn is to make way for the notice, and to renew is to start a new valley.
pub type Chore = tidy | tour | warn | renew

// `quiet` is the time since the last use. `last_frame` is none if there has been a use since that
// frame, or the picture has gone. `warned` is how long the notice has been up, if it is.
pub type Attendance {
  held: Set<Contact> = Set(),
  quiet: Int = 0,
  last_frame: Int? = none,
  warned: Int? = none,
}
  claim @quiet >= 0
  // Use goes on while anything is held.
  claim @held.size == 0 or (@quiet == 0 and @last_frame is none)
  // What's held stays held until it's let go.
  claim every method except [release, release_all] {
    every contact in old @held { @held.has(contact) }
  }
  // There has been no use for two minutes before the notice, or at any time since.
  claim if @warned is some(time) { 0 <= time < 15_000 and @quiet >= 120_000 + time }
  // Only frames make time pass.
  claim every method except [pass_frame] {
    @quiet <= old @quiet and (@warned is none or @warned == old @warned)
  }

pub fn Attendance.new() -> Attendance { Attendance {} }

pub fn Attendance.is_unattended(self) -> Bool { @quiet >= patience }

// The number that the notice shows.
pub fn Attendance.seconds_left(self) -> Int? {
  claim (result is none) == (@warned is none)
  claim if result is some(seconds) and @warned is some(time) { seconds == 15 - time / 1000 }

  (countdown - try @warned).ceil_div(1000)
}

pub fn Attendance.note_use(edit self) {
  claim @quiet == 0 and @last_frame is none and @warned is none

  (@quiet, @last_frame, @warned) = (0, none, none)
}

pub fn Attendance.hold(edit self, take contact: Contact) {
  claim @held.has(contact)

  @note_use()
  _ = @held.add(contact)
}

pub fn Attendance.release(edit self, contact: Contact) {
  claim every other: Contact {
    @held.has(other) == (other != contact and (old @held).has(other))
  }

  _ = @held.swap_remove(contact)
}

pub fn Attendance.release_all(edit self) { @held = Set() }

pub fn Attendance.lose_picture(edit self) {
  claim @quiet == old @quiet and @last_frame is none

  @last_frame = none
}

// Counts a frame that's shown at the time `now`, of a valley that has this many boulders.
pub fn Attendance.pass_frame(edit self, now: Int, boulders: Int) -> Chore? {
  spec counted = (now - (old @last_frame else now)).clamp(0, 1000)
  spec is_full = boulders >= 180_000

  // It counts the time since the last frame, up to a second, and none from before a use or a blank.
  claim @quiet == old @quiet + counted
  claim @held.size > 0 or @last_frame == now

  // It tidies once, just as the two minutes end.
  claim (result == some(:tidy)) == (old @quiet < 120_000 <= @quiet)

  // The notice shows while a full valley is unattended, and its time runs from when it appeared.
  claim (@warned is not none) == (@quiet >= 120_000 and is_full and result != some(:renew))
  claim if @warned is some(time) {
    time == if old @warned is some(before) { before + counted } else { 0 }
  }

  // A valley is replaced just when it's full, and its notice has been up for 15 seconds.
  claim (result == some(:renew))
    == (is_full and old @warned is some(before) and before + counted >= 15_000)

  // The tour goes on after each 15 seconds unattended, unless there's a countdown. Whatever it has
  // opened is closed as the notice appears.
  claim (result == some(:tour))
    == (not is_full and @quiet >= 135_000 and @quiet / 15_000 > old @quiet / 15_000)
  claim (result is some(:warn | :tidy)) or old @warned is not none or @warned is none
  claim if result == some(:warn) { @warned == 0 }

  // So nobody loses a valley that they're holding, or have used in the last 135 seconds of picture.
  claim if result == some(:renew) { @held.size == 0 and @quiet >= 135_000 }

  if @held.size > 0 { return none }
  (was_attended, was_warning, stops) = (not @is_unattended(), @warned is not none, @tour_stops())
  passed = (now - (@last_frame else now)).clamp(0, longest_frame)
  @quiet += passed
  @last_frame = now
  warned = if @warned is some(before) { before + passed } else { 0 }
  is_due = @is_unattended() and boulders >= rubble.supply - cliffs.reserve
  @warned = if is_due and warned < countdown { warned } else { none }

  if was_attended and @is_unattended() { return :tidy }
  if not is_due {
    return if @tour_stops() > stops { :tour } else { none }
  }

  if warned >= countdown { :renew } else if was_warning { none } else { :warn }
}

fn Attendance.tour_stops(self) -> Int { max(@quiet - patience, 0) / tour_interval }
