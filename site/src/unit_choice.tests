// Feet and inches, on the page.
import test_tabs { BoundingBox, BrowserTab, css, wait }
import ./helpers/boxes { expect_apart, is_within, window_of, window_sizes }
import ./helpers/page {
  Screen, figure, hint, hold_button, open_page, records, slide_to, threshold, turn_over,
}
import ./helpers/player { Player }

with test_tabs

const button = "Feet and inches"

fn gauge(tab: BrowserTab) -> List<Text> { tab.texts(css(".marks span")) }
fn is_on(tab: BrowserTab) -> Bool { tab.attribute(button, "aria-pressed") == "true" }

// Reaches a mark exactly, with the button off. A tap moves the blade 50 mm, and a hold in slow
// motion adds a few to that. After such a hold, the tab is left at 12 frames a second.
fn creep_to(tab: BrowserTab, mark: Int) {
  while figure(tab, "outside") != mark {
    start = figure(tab, "outside")
    odd_marks = min((mark - start).floor_mod(50), 8)
    if odd_marks == 0 {
      tab.press(if mark > start { "d" } else { "a" })
    } else {
      tab.press("z")
      tab.set_frame_rate(60)
      tab.key_down("d")
      while figure(tab, "outside") < start + odd_marks { wait(10ms) }
      tab.key_up("d")
      tab.set_frame_rate(12)
      tab.press("z")
    }

    wait(500ms)
  }
}

test "U turns feet and inches on, and the button turns them off again" {
  tab = open_page(frame_rate: 12)
  expect gauge(tab) == ["600 mm out", "4,400 wound"] and not is_on(tab)
  (bar, bending) = (tab.bounding_box(css(".marks .fill")), tab.texts(css(".bend span")))
  tab.press("u")
  expect gauge(tab) == [`1' 11 5/8" out`, `14' 5 1/4" wound`] and is_on(tab)
  expect records(tab) == [`0' 0"`, `0' 0"`, "None"]
  expect tab.bounding_box(css(".marks .fill")) == bar and tab.texts(css(".bend span")) == bending
  tab.click(button)
  expect gauge(tab) == ["600 mm out", "4,400 wound"] and not is_on(tab)
}

test "the gauge reads the whole tape at either end" {
  set_time_limit(2m)
  tab = open_page(frame_rate: 12)
  tab.press("u")
  hold_button(tab, "Wind in", 2s)
  expect gauge(tab) == [`0' 0" out`, `16' 4 7/8" wound`]
  hold_button(tab, "Feed out", 11s)
  expect gauge(tab) == [`16' 4 7/8" out`, `0' 0" wound`]
}

test "the gauge leaves off an empty fraction, and carries twelve inches into a foot" {
  set_time_limit(2m)
  tab = open_page(frame_rate: 12)
  (mark, outside, wound) =
    each((12, `0' 0 1/2" out`, `16' 4 3/8" wound`), (609, `2' 0" out`, `14' 4 7/8" wound`))
  creep_to(tab, mark)
  tab.press("u")
  expect gauge(tab) == [outside, wound]
}

test "the setting outlasts Start over and a reload, and other tabs follow it" {
  (tab, other) = (open_page(frame_rate: 12), open_page(frame_rate: 12))
  for wanted in [true, false] {
    tab.click(button)
    tab.click("Start over")
    expect is_on(tab) == wanted
    tab.reload()
    wait(2s)
    expect is_on(tab) == wanted and is_on(other) == wanted
    expect gauge(tab)[0] == if wanted { `1' 11 5/8" out` } else { "600 mm out" }
  }
}

test "saved records read in whole inches, rounded down, in the header and in Feats" {
  tab = open_page(frame_rate: 12)
  score = `{"done":["whip"],"standout":2133,"skate":3105}`
  tab.store(:local, "score", score)
  tab.reload()
  tab.press("u")
  expect records(tab) == [`6' 11"`, `10' 2"`, "None"]
  tab.click(css("#feats"))
  expect tab.texts(css("dialog dd")) == [`6' 11"`, `10' 2"`, "None"]
  tab.reload()
  tab.click("Start over")
  expect records(tab) == [`6' 11"`, `10' 2"`, "None"]
  tab.press("u")
  expect records(tab) == ["2.13 m", "3.10 m", "None"] and tab.stored(:local, "score") == score

  tab.store(:local, "score", `{"done":[],"standout":2134,"skate":3105}`)
  tab.press("u")
  expect records(tab)[0] == `7' 0"`
}

fn hints_in_feats(tab: BrowserTab) -> List<Text> {
  tab.click(css("#feats"))
  hints = tab.texts(css(".feats small"))
  tab.click("Back to the tape")
  hints
}

test "Feats asks for each length in whole inches, rounded up, and its other hints stay" {
  tab = open_page(frame_rate: 12)
  metric = hints_in_feats(tab)
  expect metric == [
    "Hold Feed out. How far will it stand, the right way up?",
    "Shake the case from side to side, or press Waggle, to walk a kink 30 cm.",
    "Wind a folded blade in until it pops straight, and stop there.",
    "With over a meter out, press Release.",
    "Drag the hook to a low green ring, or press Hook on. Then release the lock.",
    "Turn the blade over, and feed it out until it folds.",
    "The right way up, feed out 1.8 m and bounce the case.",
    "Stand out 2.5 m. Try starting low and tilting up.",
    "Press Odd jobs, and finish the round without a penalty.",
  ]
  tab.press("u")
  imperial = hints_in_feats(tab)
  expect imperial.size == metric.size
  expect imperial.filter(words => not metric.has(words)) == [
    `Shake the case from side to side, or press Waggle, to walk a kink 1' 0".`,
    `With over 3' 4" out, press Release.`,
    `The right way up, feed out 5' 11" and bounce the case.`,
    `Stand out 8' 3". Try starting low and tilting up.`,
  ]

  // A hint that gains a length has to be a `:with_length`.
  for words in imperial {
    expect not words
      .replace(".", " ")
      .replace(",", " ")
      .split(' ')
      .list()
      .any(word => word is "mm" | "cm" | "m" | "meter" | "meters")
  }
}

test "the hint over the room follows the button" {
  tab = open_page(frame_rate: 12)
  tab.store(:local, "score", `{"done":["fold","waggle","pop"],"standout":0,"skate":0}`)
  tab.press("u")
  expect hint(tab) == `Whip it home. With over 3' 4" out, press Release.`
  tab.press("u")
  expect hint(tab) == "Whip it home. With over a meter out, press Release."
}

test "the button works even if its setting can't be saved" {
  tab = open_page(frame_rate: 12)
  tab.set_storage_full(true)
  tab.press("u")
  expect gauge(tab)[0] == `1' 11 5/8" out`
}

test "How to play lists the key" {
  tab = open_page(frame_rate: 12)
  tab.click("How to play")
  expect tab.texts(css(".shortcuts > div:last-child > *")) == [button, "U"]
}

test "changing units in a round leaves the fold, the job, the penalty and what's saved" {
  set_time_limit(2m)
  tab = open_page(frame_rate: 20)
  var player = Player { tab }
  tab.press("j")
  player.boop_the_cat()
  turn_over(tab)
  wait(3s)
  (marks, clock, score) = (gauge(tab), player.tenths()[0], tab.stored(:local, "score"))
  expect score is some(saved) and saved.contains("upside_down")
  for _ in 0..2 {
    tab.press("u")
    wait(1s)
  }

  expect gauge(tab) == marks and threshold(tab).starts_with("Straightens")
  expect player.heading().starts_with("Job 2 of 6") and player.tenths() == [clock + 20, 50]
  expect tab.stored(:local, "score") == score and tab.stored(:local, "rounds") is none
}

// What a change of units mustn't move or resize.
fn fixed_boxes(tab: BrowserTab) -> List<BoundingBox> {
  tab.bounding_boxes(css("header button, canvas, .gauge, .bar, .controls > *"))
}

test "at any size, the button is in reach, and long readings fit and move nothing" {
  set_time_limit(4m)

  // No mark has longer readings than the second.
  (mark, outside, wound) = each(
    (2030, `6' 7 15/16" out`, `9' 8 15/16" wound`),
    (3326, `10' 10 15/16" out`, `5' 5 15/16" wound`),
  )
  screen = each(Screen.all)
  (tab, fresh) =
    (open_page(frame_rate: 20, screen: screen), open_page(frame_rate: 20, screen: screen))
  tab.store(:local, "score", `{"done":["fold"],"standout":3330,"skate":10650}`)
  fresh.hide()
  slide_to(tab, mark - 250)
  creep_to(tab, mark)
  for (width, height) in window_sizes {
    for either in [tab, fresh] { either.resize(width, height) }
    metric = fixed_boxes(fresh)
    tab.click(button)
    tab.hover(css("h1"))
    expect gauge(tab) == [outside, wound] and fixed_boxes(tab) == metric
    expect not tab.overflows_horizontally(css("html"))

    parts = "h1, header button, header dd, .marks span"
    expect_apart(tab, parts)
    expect tab.bounding_boxes(css(parts)).all(part => is_within(part, window_of(width, height)))
    for reading in tab.bounding_boxes(css(".marks span")) {
      expect is_within(reading, tab.bounding_box(css(".marks")))
    }

    // The header's first row still holds the title and all of the small buttons.
    title = tab.bounding_box(css("h1"))
    expect tab.bounding_box("How to play").y < title.y + title.height
    tab.click(button)
  }
}
