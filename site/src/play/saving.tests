// What's saved, and what becomes of it through Start over, a reload and other tabs.
import test_tabs { becomes_true, css, wait }
import ../helpers/page {
  feats_done, figure, hint, hold_button, hold_key, open_page, records, threshold,
}

with test_tabs

test "starting over resets the tape, and keeps the records" {
  tab = open_page(frame_rate: 12)
  hold_button(tab, "Feed out", 1s)
  wait(2.5s)
  tab.click("Start over")
  wait(3s)
  expect figure(tab, "outside") == 600
  expect tab.texts(css(".records dd")) == ["1.10 m", "0.00 m", "None"]
}

test "a feat outlasts a restart or a reload that comes in the very next moment" {
  tab = open_page(frame_rate: 12)
  tab.key_down("d")
  expect becomes_true(6s, () => threshold(tab).starts_with("Straightens"))
  tab.key_up("d")
  if each(true, false) { tab.click("Start over") } else { tab.reload() }
  wait(1s)
  expect feats_done(tab) == ["Find the limit"]
}

test "a record from another tab isn't beaten by a worse one here" {
  tab = open_page(frame_rate: 12)
  tab.store(:local, "score", `{"done":["whip"],"standout":2499,"skate":3105}`)
  hold_button(tab, "Feed out", 1.2s)
  tab.click("Release")
  wait(1s)
  expect tab.texts(css(".records dd")) == ["2.49 m", "3.10 m", "None"]
  expect tab.count(css(".toast")) == 0 and tab.has_text(css("#feats"), "1/9")
}

test "a feat that couldn't be saved is saved with the next record" {
  tab = open_page(frame_rate: 12)
  tab.set_storage_full(true)
  hold_button(tab, "Feed out", 1.2s)
  tab.click("Release")
  wait(1s)
  tab.click("Start over")
  tab.set_storage_full(false)
  wait(2s)
  hold_button(tab, "Feed out", 1.6s)
  tab.reload()
  expect feats_done(tab) == ["Whip it home"]
}

test "two tabs that set records at once keep the best of both, even if one saves over the other" {
  set_time_limit(2m)
  (feeder, skater) = (open_page(frame_rate: 12), open_page(frame_rate: 12))
  skater.click("Hook on")
  wait(2s)
  feeder.key_down("d")
  skater.click("Release")
  wait(4s)
  records = feeder.texts(css(".records dd"))
  expect records[0] >= "2.15 m" and records[1] >= "3.80 m"

  feeder.store(:local, "score", `{"done":[],"standout":0,"skate":0}`)
  wait(100ms)
  skater.reload()
  expect skater.texts(css(".records dd")) == records
  expect feats_done(skater) == ["Find the limit", "Go skating"]
}

test "a standout that's already saved stays, even one that wouldn't count today" {
  set_time_limit(2m)
  (score, standout) = each(
    (`{"done":[],"standout":600,"skate":0}`, "0.60 m"),
    (`{"done":["long_shot","pop","bounce"],"standout":2560,"skate":0}`, "2.56 m"),
  )
  tab = open_page(frame_rate: 12)
  tab.store(:local, "score", score)
  tab.reload()
  wait(3s)
  tab.click("Start over")
  wait(2s)
  expect records(tab)[0] == standout and tab.stored(:local, "score") == score
}

test "a score from before Odd jobs is kept, and has no Best round" {
  tab = open_page(frame_rate: 12)
  score = `{"done":["fold"],"standout":2180,"skate":0}`
  tab.store(:local, "score", score)
  tab.reload()
  wait(1s)
  expect records(tab) == ["2.18 m", "0.00 m", "None"] and tab.has_text(css("#feats"), "1/9")
  expect feats_done(tab) == ["Find the limit"] and tab.stored(:local, "score") == score
}

const clean_round = `{"done":["steady_hand"],"standout":0,"skate":0,"round":46759}`

test "the feats and records that are saved under the two keys show as one score" {
  tab = open_page(frame_rate: 20)
  others = `["fold","waggle","pop","whip","skate","upside_down","bounce","long_shot"]`
  tab.store(:local, "score", "\{\"done\":{others},\"standout\":0,\"skate\":0}")
  expect tab.has_text(css("#feats"), "8/9")
  expect hint(tab) == "Steady hand. Press Odd jobs, and finish the round without a penalty."
  tab.store(:local, "rounds", clean_round)
  expect tab.has_text(css("#feats"), "9/9") and records(tab)[2] == "46.8 s"
  expect hint(tab) == "That's every feat. Now, how far can it really go?"
}

test "a score that can't be read is kept aside, and doesn't take the best round with it" {
  set_time_limit(2m)
  tab = open_page(frame_rate: 20)
  tab.store(:local, "score", "not a score")
  tab.store(:local, "rounds", clean_round)
  tab.reload()
  wait(2s)
  expect records(tab) == ["0.00 m", "0.00 m", "46.8 s"] and tab.has_text(css("#feats"), "1/9")
  hold_key(tab, "d", 5s)
  expect records(tab)[0] == "2.18 m" and tab.has_text(css("#feats"), "2/9")
  expect tab.stored(:local, "score.unread") == "not a score"
}

test "muting is the same in every tab" {
  (tab, other) = (open_page(frame_rate: 20), open_page(frame_rate: 20))
  tab.click("Mute")
  for either in [tab, other] { expect either.attribute("Mute", "aria-pressed") == "true" }
}

test "muting is remembered" {
  tab = open_page(frame_rate: 12)
  expect tab.attribute("Mute", "aria-pressed") == "false"
  tab.click("Mute")
  tab.reload()
  expect tab.attribute("Mute", "aria-pressed") == "true"
}
