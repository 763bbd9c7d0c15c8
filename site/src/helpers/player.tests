// Helpers for tests that play a round on the page, with the keys.
import test_tabs { BrowserTab, css, wait }
import ../jobs { Job }
import ../vector { Vector }
import ./page { hold_key, slide_to, start_slide_to, turn_over }
import ./route { route_to }

// `tab` has to have 20 frames a second. `place` is where the hand holds the case.
pub data Player { tab: BrowserTab, place: Vector = Vector(1.6, 1.08) }

// At this rate, a key moves the case 4.5 cm a frame.
const frames_a_second = 20

// Holds a key for the whole number of frames that comes nearest to a distance, and returns how far
// that is.
fn Player.walk(self, backward: Str, forward: Str, meters: F64) -> F64 {
  stride = 0.9 / F64(frames_a_second)
  frames = (meters / stride).round().to_int_clamped()
  if frames != 0 {
    hold_key(@tab, if frames < 0 { backward } else { forward }, 1s * frames.abs() / frames_a_second)
    wait(1s)
  }

  F64(frames) * stride
}

pub fn Player.move_to(edit self, x: F64, y: F64) {
  @place.x += @walk("left", "right", x - @place.x)
  @place.y += @walk("down", "up", y - @place.y)
}

// Takes the hook from the last job's target to this one's, and returns before its second is up.
pub fn Player.reach_for(edit self, job: Job) {
  (moves, mark) = route_to(job)
  for move in moves {
    match move {
      :slide_to(length) => slide_to(@tab, length)
      :move_to(x, y) => @move_to(x, y)
      :turn_over => turn_over(@tab)
    }
  }

  start_slide_to(@tab, mark)
}

pub fn Player.boop_the_cat(edit self) {
  @reach_for(:cat)
  wait(1.5s)
}

// Goes on from the cat to the last job, and takes the case to where it will be let go.
pub fn Player.play_up_to_the_cups(edit self, x: F64) {
  for job in [Job.moon, Job.lampshade, Job.teapot, Job.books] {
    @reach_for(job)
    wait(1.5s)
  }

  slide_to(@tab, 600)
  @move_to(x, 1.08)
  expect @heading() == "Job 6 of 6 Topple the cups"
}

pub fn Player.heading(self) -> Text { @tab.texts(css(".round h2")).join("") }

// The clock and the penalties, and at the finish the time, in tenths of a second.
pub fn Player.tenths(self) -> List<Int> {
  @tab.texts(css(".round dd")).map(text => {
    text.replace(".", "").replace(" s", "").to_int() else panic("{text} isn't a time")
  })
}
