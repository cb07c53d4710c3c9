// Whether anyone is using the exhibit, and what it should do for itself when nobody is. Times are
// in milliseconds, and only count from one frame of the picture to the next.

// The page is unattended after this long without use.
const patience = 120_000

// A longer wait between two frames is a stall or a sleep, and only counts for this much.
const longest_frame = 1000

// Something that can be held down.
pub type Contact = pointer(id: Int) | key(code: Text)

// To tidy is to put the controls back to how the page opens.
pub type Chore = tidy

// `quiet` is the time since the last use. `last_frame` is none if there has been a use since that
// frame, or the picture has gone.
pub type Attendance { held: Set<Contact> = Set(), quiet: Int = 0, last_frame: Int? = none }
  claim @quiet >= 0
  // Use goes on while anything is held.
  claim @held.size == 0 or (@quiet == 0 and @last_frame is none)
  // Only frames make time pass.
  claim every method except [pass_frame] { @quiet <= old @quiet }

pub fn Attendance.new() -> Attendance { Attendance {} }

pub fn Attendance.is_unattended(self) -> Bool { @quiet >= patience }

pub fn Attendance.note_use(edit self) {
  claim @quiet == 0 and @last_frame is none

  (@quiet, @last_frame) = (0, none)
}

pub fn Attendance.hold(edit self, take contact: Contact) {
  claim @held.has(contact)

  @note_use()
  _ = @held.add(contact)
}

pub fn Attendance.release(edit self, contact: Contact) { _ = @held.swap_remove(contact) }

pub fn Attendance.release_all(edit self) { @held = Set() }

pub fn Attendance.lose_picture(edit self) {
  claim @quiet == old @quiet and @last_frame is none

  @last_frame = none
}

// Counts a frame that's shown at the time `now`.
pub fn Attendance.pass_frame(edit self, now: Int) -> Chore? {
  // No more time is counted than the picture has really been showing.
  claim 0 <= @quiet - old @quiet <= max(now - (old @last_frame else now), 0)

  // It tidies once, just as the two minutes end.
  claim (result == some(:tidy)) == (old @quiet < 120_000 <= @quiet)

  if @held.size > 0 { return none }
  was_attended = not @is_unattended()
  @quiet += (now - (@last_frame else now)).clamp(0, longest_frame)
  @last_frame = now
  if was_attended and @is_unattended() { :tidy } else { none }
}
