// The keys and buttons that work for as long as they're held, and what they do to the tape.
import ./physics/tape { Tape }
import ./rules/reel { full_tape }
import ./vector { Vector }

// The blade slides on this far after a button is let go, so a tap moves it by just this much.
const run_on_marks = 50

// How fast the keys move and tilt the case, in meters and radians a second.
const walking_speed = 0.9
const tilting_speed = 0.7

// Something that goes on for as long as its button or its key is held.
pub type Hold =
  | feed_out
  | wind_in
  | tilt_up
  | tilt_down
  | move_left
  | move_right
  | move_up
  | move_down

// The mark that a hold slides the blade toward, if it slides it at all.
fn Hold.goal(self) -> Int? {
  match self {
    :feed_out => full_tape
    :wind_in => 0
    else => none
  }
}

// What's keeping a hold going: its own key, or Space, Enter, a pointer or a screen reader on its
// button. A key is known by its place on the keyboard, since what it types can change meanwhile.
pub type Holder = shortcut(code: Text) | button_key(code: Text) | pointer(id: Int) | screen_reader

data Press { hold: Hold, holder: Holder }

pub type Holds {
  // Everything that's down, with the latest last.
  presses: List<Press> = [],
  // Whether Release has been pressed since Feed out or Wind in last was.
  was_released: Bool = false,
}

pub fn Holds.new() -> Holds { Holds {} }

pub fn Holds.has(self, hold: Hold) -> Bool { @presses.any(press => press.hold == hold) }

pub fn Holds.begin(edit self, edit tape: Tape, hold: Hold, holder: Holder) {
  press = Press { hold, holder }
  if @presses.has(press) { return }
  @presses.push(press)
  tape.pick_up()
  mark = hold.goal() else return
  @was_released = false
  tape.feed_to(mark)
}

// The reel goes to the latest press that's still down. If there's none, the blade is stopped,
// unless something else has taken the reel over.
pub fn Holds.end(edit self, edit tape: Tape, hold: Hold, holder: Holder) {
  @presses.remove(@presses.find(Press { hold, holder }) else return)
  if hold.goal() is none or @was_released { return }

  if @presses.filter_map(press => press.hold.goal()).last() is some(mark) {
    tape.feed_to(mark)
  } else if tape.drive == :feeding(full_tape) {
    tape.run_on_to(tape.reel.outside + run_on_marks)
  } else if tape.drive == :feeding(0) {
    tape.run_on_to(tape.reel.outside - run_on_marks)
  }
}

pub fn Holds.end_all(edit self, edit tape: Tape, has_let_go: fn(Holder) -> Bool) {
  for press in copy @presses {
    if has_let_go(press.holder) { @end(edit tape, press.hold, press.holder) }
  }
}

// Release or Lock has been pressed, so only a fresh press can take the reel back.
pub fn Holds.give_up_reel(edit self) { @was_released = true }

// Moves and tilts the case for one frame.
pub fn Holds.steer(self, edit tape: Tape, seconds: F64) {
  heading = Vector(@axis(:move_left, :move_right), @axis(:move_down, :move_up))
  if heading != Vector(0.0, 0.0) {
    tape.hold_at(tape.hand.position + heading * (walking_speed * seconds))
  }

  tape.tilt_to(tape.hand.tilt + @axis(:tilt_down, :tilt_up) * tilting_speed * seconds)
}

fn Holds.axis(self, backward: Hold, forward: Hold) -> F64 {
  (if @has(forward) { 1.0 } else { 0.0 }) - (if @has(backward) { 1.0 } else { 0.0 })
}
