import test_tabs { BrowserTab, becomes_true, css, wait }
import ./helpers/page {
  Screen, feats_done, figure, hold_button, hold_key, open_page, records, slide_to, threshold,
}
import ./helpers/picture { point_at }

with test_tabs

test "a feat is announced, ticked off and remembered, and the hint moves on" {
  tab = open_page(frame_rate: 12)
  expect tab.has_text(css(".hint"), "Find the limit")
  hold_button(tab, "Feed out", 3.6s)
  expect tab.is_visible("Find the limit: done!")
  tab.reload()
  expect "2.15 m" <= tab.texts(css(".records dd"))[0] <= "2.25 m"
  expect tab.has_text(css(".hint"), "Walk the kink") and tab.has_text(css("#feats"), "1/9")
  tab.click(css("#feats"))
  expect tab.texts(css(".done strong")) == ["Find the limit"]
}

test "starting over resets the tape, and keeps the records" {
  tab = open_page(frame_rate: 12)
  hold_button(tab, "Feed out", 1s)
  wait(2.5s)
  tab.click("Start over")
  wait(3s)
  expect figure(tab, "outside") == 600
  expect tab.texts(css(".records dd")) == ["1.10 m", "0.00 m", "None"]
}

test "a feat outlasts a restart or a reload that comes in the very next moment" {
  tab = open_page(frame_rate: 12)
  tab.key_down("d")
  expect becomes_true(6s, () => threshold(tab).starts_with("Straightens"))
  tab.key_up("d")
  if each(true, false) { tab.click("Start over") } else { tab.reload() }
  wait(1s)
  expect feats_done(tab) == ["Find the limit"]
}

test "a record from another tab isn't beaten by a worse one here" {
  tab = open_page(frame_rate: 12)
  tab.store(:local, "score", `{"done":["whip"],"standout":2499,"skate":3105}`)
  hold_button(tab, "Feed out", 1.2s)
  tab.click("Release")
  wait(1s)
  expect tab.texts(css(".records dd")) == ["2.49 m", "3.10 m", "None"]
  expect tab.count(css(".toast")) == 0 and tab.has_text(css("#feats"), "1/9")
}

test "slow motion runs at a fifth of the speed" {
  tab = open_page(frame_rate: 12)
  tab.click("Slow motion")
  hold_button(tab, "Feed out", 3s)
  wait(1s)
  expect 880 < figure(tab, "outside") < 920
}

test "a feat that couldn't be saved is saved with the next record" {
  tab = open_page(frame_rate: 12)
  tab.set_storage_full(true)
  hold_button(tab, "Feed out", 1.2s)
  tab.click("Release")
  wait(1s)
  tab.click("Start over")
  tab.set_storage_full(false)
  wait(2s)
  hold_button(tab, "Feed out", 1.6s)
  tab.reload()
  expect feats_done(tab) == ["Whip it home"]
}

test "two tabs that set records at once keep the best of both, even if one saves over the other" {
  set_time_limit(2m)
  (feeder, skater) = (open_page(frame_rate: 12), open_page(frame_rate: 12))
  skater.click("Hook on")
  wait(2s)
  feeder.key_down("d")
  skater.click("Release")
  wait(4s)
  records = feeder.texts(css(".records dd"))
  expect records[0] >= "2.15 m" and records[1] >= "3.80 m"

  feeder.store(:local, "score", `{"done":[],"standout":0,"skate":0}`)
  wait(100ms)
  skater.reload()
  expect skater.texts(css(".records dd")) == records
  expect feats_done(skater) == ["Find the limit", "Go skating"]
}

test "there's no standout until the player feeds one, and then it's as far as the blade stood" {
  set_time_limit(2m)
  tab = open_page(frame_rate: 12)
  wait(3s)
  expect records(tab) == ["0.00 m", "0.00 m", "None"]
  tab.key_down("d")
  expect becomes_true(6s, () => threshold(tab).starts_with("Straightens"))
  expect "2.17 m" <= records(tab)[0] <= "2.19 m"
  expect feats_done(tab) == ["Find the limit"]
}

test "a blade that hangs from the ceiling isn't standing out, even as it's swung up" {
  set_time_limit(2m)
  tab = open_page(frame_rate: 20)
  hold_key(tab, "up", 2s)
  tab.type("Tilt", "-80")
  wait(2s)
  slide_to(tab, 2560)
  wait(2s)
  expect threshold(tab).starts_with("Folds") and feats_done(tab) == []
  tab.type("Tilt", "0")
  wait(2s)
  expect records(tab)[0] == "0.00 m" and not feats_done(tab).has("Beat the limit")
}

test "starting low and tilting up beats the limit" {
  set_time_limit(2m)
  tab = open_page(frame_rate: 20)
  hold_key(tab, "down", 1s)
  tab.type("Tilt", "60")
  wait(2s)
  slide_to(tab, 2600)
  expect feats_done(tab) == ["Beat the limit"]
  expect "2.59 m" <= records(tab)[0] <= "2.61 m"
}

test "a standout that's already saved stays, even one that wouldn't count today" {
  set_time_limit(2m)
  (score, standout) = each(
    (`{"done":[],"standout":600,"skate":0}`, "0.60 m"),
    (`{"done":["long_shot","pop","bounce"],"standout":2560,"skate":0}`, "2.56 m"),
  )
  tab = open_page(frame_rate: 12)
  tab.store(:local, "score", score)
  tab.reload()
  wait(3s)
  tab.click("Start over")
  wait(2s)
  expect records(tab)[0] == standout and tab.stored(:local, "score") == score
}

test "a jerk that folds a short blade earns nothing, and nor does winding it in afterward" {
  set_time_limit(2m)
  tab = open_page(frame_rate: 30)
  point_at(tab, 1.6, 1.15)
  tab.pointer_down()
  point_at(tab, 1.6, 0.37)
  expect becomes_true(1s, () => threshold(tab).starts_with("Straightens"))
  tab.pointer_up()
  wait(3s)
  expect threshold(tab).starts_with("Folds")
  slide_to(tab, 400)
  wait(2s)
  expect feats_done(tab) == []
}

test "bouncing 1.8 m and then winding it in earns one feat for each" {
  set_time_limit(2m)
  tab = open_page(frame_rate: 20)
  slide_to(tab, 1800)
  wait(2s)
  tab.click("Bounce")
  wait(3s)
  expect feats_done(tab) == ["Bounce it off"]
  slide_to(tab, 400)
  wait(2s)
  expect feats_done(tab) == ["Pop it straight", "Bounce it off"]
}

test "on a phone, a feat's message leaves the header clear, and Feats lists the records" {
  set_time_limit(2m)
  tab = open_page(frame_rate: 12)
  tab.resize(390, 800)
  tab.key_down("d")
  expect becomes_true(6s, () => tab.is_visible("Find the limit: done!"))
  tab.key_up("d")
  message = tab.bounding_box(css(".toast"))
  header = tab.bounding_boxes(css("header button, header .records div"))
  expect header.size == 10 and not header.any(box => box.overlaps(message))
  standout = records(tab)[0]
  expect "2.17 m" <= standout <= "2.19 m"
  for label in ["Slow motion", "Mute", "Start over", "How to play"] { tab.click(label) }
  tab.click("Back to the tape")
  expect feats_done(tab) == ["Find the limit"] and tab.is_visible("Find the limit: done!")

  tab.resize(844, 390)
  tab.click(css("#feats"))
  expect tab.texts(css("dialog dt, dialog dd"))
    == ["Best standout", standout, "Best skate", "0.00 m", "Best round", "None"]
}

fn expect_uncovered(tab: BrowserTab, selector: Str) {
  (messages, boxes) = (tab.bounding_boxes(css(".toast")), tab.bounding_boxes(css(selector)))
  expect messages.size == 3 and not boxes.is_empty()
  for box in boxes { expect not messages.any(message => message.overlaps(box)) }
}

test "at any size, even three messages cover no button, record or gauge, and Feats opens on the records" {
  set_time_limit(3m)
  tab = open_page(frame_rate: 20, screen: each(Screen.all))
  slide_to(tab, 2400)
  tab.click("Waggle")
  wait(2.5s)
  tab.click("Release")
  wait(4s)
  for (width, height) in [
    (390, 800), (844, 390), (360, 700), (430, 930), (667, 375), (768, 1024), (1280, 800),
  ] {
    tab.resize(width, height)

    // The page saves its three feats again, and announces them all, which is the most that show.
    tab.store(:local, "score", `{"done":[],"standout":2499,"skate":3105}`)
    wait(500ms)
    expect_uncovered(tab, "header button, .records div, .gauge, .controls > *")

    tab.click(css("#feats"))
    wait(300ms)
    expect tab.texts(css("dialog dd")) == ["2.49 m", "3.10 m", "None"]
    expect_uncovered(tab, "dialog .records div, dialog footer button")
    dialog = tab.bounding_box(css("dialog"))
    for box in tab.bounding_boxes(css("dialog .records div")) {
      expect dialog.y <= box.y and box.y + box.height <= dialog.y + dialog.height
      expect dialog.x <= box.x and box.x + box.width <= dialog.x + dialog.width
    }

    tab.click("Back to the tape")
  }
}

test "a score from before Odd jobs is kept, and has no Best round" {
  tab = open_page(frame_rate: 12)
  score = `{"done":["fold"],"standout":2180,"skate":0}`
  tab.store(:local, "score", score)
  tab.reload()
  wait(1s)
  expect records(tab) == ["2.18 m", "0.00 m", "None"] and tab.has_text(css("#feats"), "1/9")
  expect feats_done(tab) == ["Find the limit"] and tab.stored(:local, "score") == score
}
