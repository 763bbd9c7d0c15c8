import test_tabs
import ./playing { is_yellow_at, open_room }

with test_tabs

test "the page opens with 60 cm of blade standing out" {
  tab = open_room()
  expect is_yellow_at(tab, 1.78, 1.075) and is_yellow_at(tab, 2.25, 1.07)
  expect not is_yellow_at(tab, 2.35, 1.07)
}
