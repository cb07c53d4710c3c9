// Listens for visitors, and looks after the exhibit when there are none.
import browser
import ./attendance { Attendance }
import ./controls/camera
import ./controls/keyboard
import ./controls/requests
import ./controls/settings
import ./controls/stroke
import ./guide

var visitors = Attendance()

pub live is_unattended = @visitors.is_unattended()
pub live seconds_left = @visitors.seconds_left()

// These listen on the way down from the window, since a key never bubbles out of a dialog.
pub fn listen() {
  window.on_pointerdown(event => follow_pointer(event), capture: true)
  window.on_pointermove(event => follow_pointer(event), capture: true)
  window.on_pointerup(event => @visitors.release(:pointer(event.pointer_id)), capture: true)
  window.on_pointercancel(event => @visitors.release(:pointer(event.pointer_id)), capture: true)
  window.on_keydown(event => press_key(event), capture: true)
  window.on_keyup(event => lift_key(event), capture: true)
  window.on_wheel(_ => @visitors.note_use(), capture: true, passive: true)

  // A screen reader works the controls with no pointer or key.
  window.on_click(_ => @visitors.note_use(), capture: true)
  window.on_input(_ => @visitors.note_use(), capture: true)

  // What's let go in another window is never reported.
  window.on_blur(_ => @visitors.release_all())
  document.on_visibilitychange(_ => lose_picture())
}

// Only a finger or the main button counts as held, since a context menu hides another's release.
fn follow_pointer(event: browser.PointerEvent) {
  if event.buttons != 0 { @visitors.note_use() }
  pointer = attendance.Contact.pointer(event.pointer_id)
  if (event.buttons & 1) == 1 { @visitors.hold(pointer) } else { @visitors.release(pointer) }
}

// A Mac says that Caps Lock is down for as long as it's on.
fn press_key(event: KeyboardEvent) {
  if event.key == "CapsLock" { @visitors.note_use() } else { @visitors.hold(:key(event.code)) }
}

// A Mac doesn't report a key that's let go while Command is down.
fn lift_key(event: KeyboardEvent) {
  if event.key == "Meta" { @visitors.release_all() } else { @visitors.release(:key(event.code)) }
}

pub fn lose_picture() { @visitors.lose_picture() }

// Call this for each frame that shows the picture, with its time and the valley's boulders.
pub fn look_after(now: F64, boulders: Int) {
  // It asks for a new valley just when the countdown has run out for these boulders.
  claim Attendance.pass_frame.calls.size == 1
  claim before Attendance.pass_frame(_, _, count) { count == boulders }
  claim before requests.ask_for_new_valley() { last Attendance.pass_frame returned some(:renew) }
  claim after Attendance.pass_frame(_) returned some(:renew) { requests.ask_for_new_valley called }

  // Nothing that it does counts as use.
  claim Attendance.note_use never called and Attendance.lose_picture never called

  match @visitors.pass_frame(now.to_int_clamped(), boulders) {
    some(:tidy) => tidy()
    some(:tour) => requests.ask(:tour(guide.signs.map(sign => sign.topic)))
    some(:warn) => requests.ask(:close_all)
    some(:renew) => requests.ask_for_new_valley()
    none => {}
  }
}

// Puts everything back to how the page opens, apart from the valley.
fn tidy() {
  stroke.reset()
  settings.reset()
  keyboard.reset()
  camera.reset()
  requests.ask(:close_all)
}
