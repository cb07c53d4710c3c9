// With so few contacts, a step often lets go of one that's held.
type Finger = u8 where it < 3
type Step = tap | hold(Finger) | release(Finger) | blur | hide(seconds: u16) | watch(seconds: u8)

// A second's frames come at its start and at its end.
fn Attendance.watch_second(edit self, edit now: Int) -> Chore? {
  expect @pass_frame(now) is none
  now += 1000
  @pass_frame(now)
}

test "it tidies after just 120 seconds of picture in which nothing was used or held" (
  steps: List<Step>,
) {
  var attendance = Attendance(), now = 0, is_down = [false; 3], seconds_alone = 0
  for step in steps {
    match step {
      :tap => {
        attendance.note_use()
        seconds_alone = 0
      }
      :hold(finger) => {
        attendance.hold(:pointer(finger))
        (is_down[finger], seconds_alone) = (true, 0)
      }
      :release(finger) => {
        attendance.release(:pointer(finger))
        is_down[finger] = false
      }
      :blur => {
        attendance.release_all()
        is_down.fill(false)
      }
      :hide(seconds) => {
        attendance.lose_picture()
        now += Int(seconds) * 1000
      }
      :watch(seconds) => for _ in 0..seconds {
        if not is_down.has(true) { seconds_alone += 1 }
        expect (attendance.watch_second(edit now) == some(:tidy)) == (seconds_alone == 120)
      }
    }
  }
}

test "a sleep that the page isn't told of counts for one second" {
  var attendance = Attendance()
  for now in [0, 600_000] { expect attendance.pass_frame(now) is none }
  expect attendance.quiet == 1000
}
