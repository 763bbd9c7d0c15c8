import test_tabs { css, wait }
import ./helpers/page { figure, hold_button, open_page, records, slide_to, threshold }
import ./helpers/picture { color_of, is_yellow_at }

with test_tabs

test "the page opens with 60 cm of blade standing out" {
  tab = open_page(frame_rate: 12)
  expect is_yellow_at(tab, 1.78, 1.075) and is_yellow_at(tab, 2.25, 1.07)
  expect not is_yellow_at(tab, 2.35, 1.07)
}

test "the gauges give the marks and the load" {
  tab = open_page(frame_rate: 12)
  expect tab.texts(css(".marks span")) == ["600 mm out", "4,400 wound"]

  // By hand, 0.235 N/m × (0.615 m)² / 2 and the hook's 0.014 N × 0.615 m come to 53 N·mm.
  expect 52 <= figure(tab, "load") <= 54
  expect threshold(tab) == "Folds over 580"

  bars = tab.bounding_boxes(css(".bar"))
  fills = tab.bounding_boxes(css(".fill"))
  expect (fills[0].width / bars[0].width).is_near(600.0 / 5000.0, 0.003)
  expect (fills[1].width / bars[1].width).is_near(53.0 / 580.0, 0.003)
}

test "the cat jumps when the blade clacks home" {
  tab = open_page(frame_rate: 12)

  // This is the red of the armchair, just above the cat's head.
  expect color_of(tab, 3.25, 0.82).r > 100
  tab.click("Release")
  wait(500ms)
  expect color_of(tab, 3.25, 0.82).r < 40
  wait(1s)
  expect color_of(tab, 3.25, 0.82).r > 100
}

test "the whole tape can be fed out and waggled" {
  set_time_limit(2m)
  tab = open_page(frame_rate: 12)
  hold_button(tab, "Feed out", 9s)
  tab.click("Waggle")
  tab.set_frame_rate(60)
  wait(1s)
  expect tab.texts(css(".marks span")) == ["5,000 mm out", "0 wound"]
}

test "the coil shrinks as the blade comes out, and a fold is drawn blue and flat" {
  tab = open_page(frame_rate: 12)

  // The first point is 57 mm from the hub. The coil's radius is 62 mm now, and 50 mm at 2.4 m out.
  expect is_yellow_at(tab, 1.657, 1.155)
  expect color_of(tab, 1.74, 1.1).b < 100 and tab.bounding_box(css(".bend path")).height > 10.0
  hold_button(tab, "Feed out", 3.6s)
  wait(1s)
  expect not is_yellow_at(tab, 1.657, 1.155) and is_yellow_at(tab, 1.644, 1.155)
  expect color_of(tab, 1.74, 1.1).b > 120
  expect tab.attribute(css(".bend path"), "d") == "M 8 20 q 20 0 40 0"
}

test "of the header's buttons and its dialogs, only Start over mends a fold" {
  set_time_limit(2m)
  tab = open_page(frame_rate: 20)
  slide_to(tab, 2400)
  wait(2s)
  marks = figure(tab, "outside")
  always(
    () => figure(tab, "outside") == marks and threshold(tab).starts_with("Straightens"),
    () => {
      for label in ["Mute", "Slow motion", "Mute", "Slow motion"] { tab.click(label) }
      for opener in [css("#feats"), "How to play"] {
        tab.click(opener)
        tab.click("Back to the tape")
        tab.click(opener)
        tab.press("escape")
        expect tab.count(css("dialog")) == 0
      }

      wait(1s)
    },
  )
  tab.click("Start over")
  wait(2s)
  expect figure(tab, "outside") == 600 and threshold(tab).starts_with("Folds")
}

test "README's example runs as it's shown" {
  set_time_limit(2m)
  tab = open_page(frame_rate: each(20, 60))
  expect tab.texts(css(".marks span, #threshold"))
    == ["600 mm out", "4,400 wound", "Folds over 580"]
  expect figure(tab, "load") == 53
  tab.key_down("d")
  wait(3s)
  expect threshold(tab) == "Folds over 580"
  wait(500ms)
  expect threshold(tab) == "Straightens under 25" and tab.is_visible("Find the limit: done!")
  expect records(tab)[0] == "2.18 m" and tab.has_text(css("#feats"), "1/9")
  tab.key_up("d")
  tab.press("r")
  wait(2s)
  expect tab.texts(css(".marks span")) == ["0 mm out", "5,000 wound"]
  expect tab.is_visible("Whip it home: done!") and tab.has_text(css("#feats"), "2/9")
}
