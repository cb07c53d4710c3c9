// With so few contacts, a step often lets go of one that's held.
type Finger = u8 where it < 3

type Step =
  | tap
  | hold(Finger)
  | release(Finger)
  | blur
  | hide(seconds: u16)
  | watch(seconds: u8)
  | fill

// A second's frames come at its start and at its end.
fn Attendance.watch_second(edit self, edit now: Int, boulders: Int) -> Chore? {
  is_newly_full = @is_unattended() and @seconds_left() is none and boulders >= 180_000
  expect @pass_frame(now, boulders) == if is_newly_full { some(Chore.warn) } else { none }
  now += 1000
  @pass_frame(now, boulders)
}

test "it tidies after 120 seconds alone, and then tours each 15, or renews a full valley" (
  steps: List<Step>,
) {
  var attendance = Attendance(), now = 0, boulders = 179_999, is_down = [false; 3]
  var seconds_alone = 0, seconds_warned = 0
  for step in steps {
    match step {
      :tap => {
        attendance.note_use()
        (seconds_alone, seconds_warned) = (0, 0)
      }
      :hold(finger) => {
        attendance.hold(:pointer(finger))
        (is_down[finger], seconds_alone, seconds_warned) = (true, 0, 0)
      }
      :release(finger) => {
        attendance.release(:pointer(finger))
        is_down[finger] = false
      }
      :blur => {
        attendance.release_all()
        is_down.fill(false)
      }
      :hide(seconds) => {
        attendance.lose_picture()
        now += Int(seconds) * 1000
      }
      :fill => boulders = 180_000
      :watch(seconds) => for _ in 0..seconds {
        if seconds_alone >= 120 and boulders == 180_000 { seconds_warned += 1 }
        if not is_down.has(true) { seconds_alone += 1 }
        chore = attendance.watch_second(edit now, boulders)
        expect (chore == some(:tidy)) == (seconds_alone == 120)
        expect (chore == some(:renew)) == (seconds_warned == 15)
        is_touring = seconds_alone > 120 and boulders < 180_000
        expect (chore == some(:tour)) == (is_touring and seconds_alone % 15 == 0)
        if seconds_warned == 15 { (boulders, seconds_warned) = (2754, 0) }

        is_warning = seconds_alone >= 120 and boulders == 180_000
        expect attendance.seconds_left()
          == if is_warning { some(15 - seconds_warned) } else { none }
      }
    }
  }
}

// At the usual speed the cliffs shed 45 boulders a second.
test "a valley of 170,000 that's left alone counts down as soon as it has 180,000" {
  var attendance = Attendance(), now = 0, boulders = 170_000
  for _ in 0..120 { _ = attendance.watch_second(edit now, boulders) }
  while boulders < 180_000 {
    expect attendance.is_unattended() and attendance.seconds_left() is none
    boulders += 45
    is_stop = boulders < 180_000 and now % 15_000 == 14_000
    expect attendance.watch_second(edit now, boulders)
      == if is_stop { some(Chore.tour) } else { none }
  }

  for _ in 0..13 { expect attendance.watch_second(edit now, boulders) is none }
  expect attendance.watch_second(edit now, boulders) == some(:renew)
}

test "a sleep that the page isn't told of counts for one second" {
  var attendance = Attendance()
  for now in [0, 600_000] { expect attendance.pass_frame(now, 0) is none }
  expect attendance.quiet == 1000
}
