// A feat's message covers no button, record or gauge.
import test_tabs { BrowserTab, becomes_true, css, wait }
import ../helpers/boxes {
  bring_up_messages, expect_clear_bar_at_any_size, expect_messages_cover_nothing, expect_uncovered,
  is_within, window_sizes,
}
import ../helpers/page { Screen, feats_done, open_page, records, slide_to, turn_over }
import ../helpers/player { Player }

with test_tabs

// No more than three show at once.
fn message_count(tab: BrowserTab) -> Int { tab.bounding_boxes(css(".toast")).size }

test "on a phone, a feat's message leaves the header clear, and Feats lists the records" {
  set_time_limit(2m)
  tab = open_page(frame_rate: 12)
  tab.resize(390, 800)
  tab.key_down("d")
  expect becomes_true(6s, () => tab.is_visible("Find the limit: done!"))
  tab.key_up("d")
  expect tab.bounding_boxes(css("header button, header .records div")).size == 10
  expect message_count(tab) == 1
  expect_messages_cover_nothing(tab)
  standout = records(tab)[0]
  expect "2.17 m" <= standout <= "2.19 m"
  for label in ["Slow motion", "Mute", "Start over", "How to play"] { tab.click(label) }
  tab.click("Back to the tape")
  expect feats_done(tab) == ["Find the limit"] and tab.is_visible("Find the limit: done!")

  tab.resize(844, 390)
  tab.click(css("#feats"))
  expect tab.texts(css("dialog dt, dialog dd"))
    == ["Best standout", standout, "Best skate", "0.00 m", "Best round", "None"]
}

test "at any size, even three messages cover no button, record or gauge, and Feats opens on the records" {
  set_time_limit(3m)
  tab = open_page(frame_rate: 20, screen: each(Screen.all))
  slide_to(tab, 2400)
  tab.click("Waggle")
  wait(2.5s)
  tab.click("Release")
  wait(4s)
  for (width, height) in window_sizes {
    tab.resize(width, height)
    bring_up_messages(tab)
    expect message_count(tab) == 3
    expect_messages_cover_nothing(tab)

    tab.click(css("#feats"))
    wait(300ms)
    expect tab.texts(css("dialog dd")) == ["2.49 m", "3.10 m", "None"] and message_count(tab) == 3
    expect_uncovered(tab, "dialog .records div, dialog footer button")
    dialog = tab.bounding_box(css("dialog"))
    expect tab.bounding_boxes(css("dialog .records div")).all(box => is_within(box, dialog))
    tab.click("Back to the tape")
  }
}

test "on a phone with little height, three messages cover nothing, in a round or out of one" {
  set_time_limit(3m)
  tab = open_page(frame_rate: 20, screen: :with_touch, size: (844, 390))
  slide_to(tab, 2400)
  slide_to(tab, 400)
  turn_over(tab)
  slide_to(tab, 1500)
  for (width, height) in [(844, 390), (844, 320), (800, 360), (740, 360), (667, 375), (375, 553)] {
    tab.resize(width, height)
    for button in ["Odd jobs", "Quit"] {
      bring_up_messages(tab)
      expect message_count(tab) == 3
      expect_messages_cover_nothing(tab)
      tab.tap(button)
    }
  }
}

test "at any size, the longest title, a penalty and three messages cover nothing" {
  set_time_limit(3m)
  tab = open_page(frame_rate: 20, screen: each(Screen.all))
  var player = Player { tab }
  slide_to(tab, 2400)
  slide_to(tab, 400)
  tab.press("j")
  player.boop_the_cat()
  turn_over(tab)
  expect feats_done(tab).size == 3

  // This keeps the penalty's flag up.
  tab.press("z")
  expect_clear_bar_at_any_size(tab)
}

test "the room's height and the first message's place suit each kind of window" {
  set_time_limit(3m)
  screen = each(Screen.all)
  tab = open_page(frame_rate: 20, screen: screen)
  slide_to(tab, 2400)

  // Each pair is for a mouse, and then for touch.
  for (width, height, room_heights, message_tops) in [
    (1280, 800, [620, 639], [120, 120]),
    (768, 1024, [765, 788], [144, 144]),
    (390, 800, [429, 437], [172, 172]),
    (375, 553, [182, 190], [172, 100]),
    (844, 390, [218, 236], [84, 84]),
    (740, 360, [160, 160], [84, 56]),
    (667, 375, [160, 160], [56, 56]),
  ] {
    tab.resize(width, height)
    bring_up_messages(tab)
    expect tab.bounding_box(css("canvas")).height.round() == F64(room_heights[Int(screen)])
    top = tab.bounding_boxes(css(".toast")).map(box => box.y).min() else panic("there's a message")
    expect top.round() == F64(message_tops[Int(screen)])
  }
}
