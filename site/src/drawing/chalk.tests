import test_tabs { BrowserTab, TestColor, becomes_true, css, wait }
import ../camera { Camera }
import ../helpers/page { hold_key, open_page }
import ../helpers/player { Player }
import ../jobs { Job }

with test_tabs

// The camera that the page comes to have during a round, with these points to show.
fn settled_camera(tab: BrowserTab, subject: [Vector]) -> Camera {
  canvas = tab.bounding_box(css("canvas"))
  cover = tab.bounding_box(css("#overlay")).height.round()
  var camera = Camera(Vector(canvas.width, canvas.height), [Vector(1.695, 1.08)])
  for _ in 0..200 { camera.follow(subject, 0.05, false, cover: cover) }
  camera
}

// Whether a point of the room has a color, and is on the canvas, below the bar and the hint.
fn shows(tab: BrowserTab, camera: Camera, x: F64, y: F64, is_color: fn(TestColor) -> Bool) -> Bool {
  pixel = camera.to_pixel(Vector(x, y))
  hint = tab.bounding_box(css(".hint"))
  0.0 <= pixel.x < camera.size.x
    and hint.y + hint.height - tab.bounding_box(css("canvas")).y < pixel.y < camera.size.y
    and is_color(tab.color_at(css("canvas"), pixel.x, pixel.y))
}

fn is_pink(color: TestColor) -> Bool { color.r > 200 and color.g < 130 and color.b > 150 }
fn is_chalk(color: TestColor) -> Bool { min(color.r, color.b) > 200 }
fn is_red(color: TestColor) -> Bool { color.r > 150 and color.g < 80 }

fn shows_ring(tab: BrowserTab, camera: Camera, x: F64, y: F64) -> Bool {
  [(0.1, 0.0), (0.0, 0.1), (-0.1, 0.0), (0.0, -0.1)].all(((across, up)) => {
    shows(tab, camera, x + across, y + up, is_pink)
  })
}

fn shows_line(tab: BrowserTab, camera: Camera, x: F64) -> Bool {
  [0.08, 0.48, 0.88].all(y => shows(tab, camera, x, y, is_chalk))
}

test "only the current job's line and ring are drawn, and the ring fills during the second" {
  set_time_limit(2m)
  tab = open_page(frame_rate: 20)
  var player = Player { tab }

  // A window this wide shows the whole room.
  tab.resize(2600, 800)
  tab.press("j")
  player.move_to(1.6, 0.7)
  wait(1s)
  at_cat = settled_camera(tab, [Vector(1.695, 1.08)])
  expect shows_ring(tab, at_cat, 3.25, 0.63) and shows_line(tab, at_cat, 1.8)
  expect not shows_ring(tab, at_cat, 2.3, 1.44) and not shows_line(tab, at_cat, 1.4)

  // These are an eighth, three eighths and seven eighths of the way round.
  slices = [(3.295, 0.675), (3.295, 0.585), (3.205, 0.675)]
  expect slices.count(((x, y)) => shows(tab, at_cat, x, y, is_pink)) == 0
  hold_key(tab, "d", 1.9s)
  wait(500ms)
  expect slices.map(((x, y)) => shows(tab, at_cat, x, y, is_pink)) == [true, true, false]

  wait(3s)
  at_moon = settled_camera(tab, [Vector(2.3, 1.44)])
  expect shows_ring(tab, at_moon, 2.3, 1.44) and shows_line(tab, at_moon, 1.4)
  expect not shows_ring(tab, at_moon, 3.25, 0.63) and not shows_line(tab, at_moon, 1.8)

  tab.click("Quit")
  wait(50ms)
  expect not shows_line(tab, at_moon, 1.4)
}

test "on a phone, either way round, the case, the line and the ring are all in view" {
  set_time_limit(2m)
  tab = open_page(frame_rate: 20)
  (width, height) = each((390, 800), (844, 390))
  tab.resize(width, height)
  tab.click("Odd jobs")
  wait(3s)
  camera = settled_camera(tab, [Vector(1.695, 1.08), Vector(3.25, 0.63)])
  expect shows_ring(tab, camera, 3.25, 0.63) and shows_line(tab, camera, 1.8)
  expect shows(tab, camera, 1.685, 1.15, is_red)
}

// The cat is black, the first book is red, and the other things are pale.
fn is_color_of(job: Job, color: TestColor) -> Bool {
  match job {
    :cat => color.r < 40 and color.g < 40
    :books => color.r > 130 and color.b < 100
    else => color.g > 180
  }
}

test "each thing moves when it's won, and then settles back" {
  set_time_limit(5m)
  tab = open_page(frame_rate: 20)
  var player = Player { tab }
  tab.resize(2600, 800)
  tab.press("j")

  // Each has a point just beside it, and the highest point that the camera has to show next.
  for (job, x, y, highest) in [
    (Job.cat, 3.25, 0.76, 1.44),
    (Job.moon, 2.3, 1.51, 1.44),
    (Job.lampshade, 4.06, 1.275, 1.53),
    (Job.teapot, 4.93, 0.885, 1.85),
    (Job.books, 6.58, 1.85, 2.115),
  ] {
    player.reach_for(job)
    expect becomes_true(2s, () => not player.heading().ends_with(job.title))

    // Slow motion gives the camera time to get there.
    tab.press("z")
    wait(1s)
    camera = settled_camera(tab, [Vector(1.0, highest)])
    expect becomes_true(2s, () => shows(tab, camera, x, y, color => is_color_of(job, color)))
    tab.press("z")
    wait(1s)
    expect not shows(tab, camera, x, y, color => is_color_of(job, color))
  }
}
