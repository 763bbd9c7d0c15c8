// Earning feats on the page, and how it announces them.
import test_tabs { becomes_true, css, wait }
import ../helpers/page { feats_done, hold_button, open_page, slide_to, threshold }
import ../helpers/picture { point_at }

with test_tabs

test "a feat is announced, ticked off and remembered, and the hint moves on" {
  tab = open_page(frame_rate: 12)
  expect tab.has_text(css(".hint"), "Find the limit")
  hold_button(tab, "Feed out", 3.6s)
  expect tab.is_visible("Find the limit: done!")
  tab.reload()
  expect "2.15 m" <= tab.texts(css(".records dd"))[0] <= "2.25 m"
  expect tab.has_text(css(".hint"), "Walk the kink") and tab.has_text(css("#feats"), "1/9")
  tab.click(css("#feats"))
  expect tab.texts(css(".done strong")) == ["Find the limit"]
}

test "a jerk that folds a short blade earns nothing, and nor does winding it in afterward" {
  set_time_limit(2m)
  tab = open_page(frame_rate: 30)
  point_at(tab, 1.6, 1.15)
  tab.pointer_down()
  point_at(tab, 1.6, 0.37)
  expect becomes_true(1s, () => threshold(tab).starts_with("Straightens"))
  tab.pointer_up()
  wait(3s)
  expect threshold(tab).starts_with("Folds")
  slide_to(tab, 400)
  wait(2s)
  expect feats_done(tab) == []
}

test "bouncing 1.8 m and then winding it in earns one feat for each" {
  set_time_limit(2m)
  tab = open_page(frame_rate: 20)
  slide_to(tab, 1800)
  wait(2s)
  tab.click("Bounce")
  wait(3s)
  expect feats_done(tab) == ["Bounce it off"]
  slide_to(tab, 400)
  wait(2s)
  expect feats_done(tab) == ["Pop it straight", "Bounce it off"]
}
