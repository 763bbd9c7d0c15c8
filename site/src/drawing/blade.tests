import test_tabs { wait }
import ../playing { figure, open_room }
import ../reading { Print, print_at, ticks_from }

with test_tabs

test "each number on the blade is its distance from the hook in centimeters, in red at a meter" {
  set_time_limit(3m)
  tab = open_room()
  for _ in 0..11 {
    tab.press("d")
    wait(500ms)
  }

  wait(3s)
  expect figure(tab, "outside") == 1150
  tab.resize(2400, 1600)
  wait(200ms)

  // The mouth is at 1.71 m, so the hook is at 2.86 m.
  var seen = List<Print>()
  for tens in 1..=11 { seen.push(print_at(tab, 2.86 - 0.1 * F64(tens))) }
  expect seen.map(print => print.digits).join(" ") == "10 20 30 40 50 60 70 80 90 100 110"
  expect seen.filter(print => print.is_red).map(print => print.digits) == ["100"]
  expect ticks_from(tab, 1.765) == 10
}
