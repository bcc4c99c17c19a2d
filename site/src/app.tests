// The page as a whole. layout.tests fits it into windows of every size.
import test_tabs
import ./player { figures, open_workshop, title_on_wheel }

with test_tabs

test "the page opens at the first order" {
  set_time_limit(2m)
  tab = open_workshop()
  expect title_on_wheel(tab) == "Tea cup"
  expect figures(tab) == ["0", "2", "0%"]
}

test "nothing that's done at random breaks the page" {
  set_time_limit(5m)
  tab = open_workshop()
  tab.set_frame_rate(1)
  expect tab.run_random_steps(60) succeeds
}

test "sound stays off after a reload" {
  tab = open_workshop()
  tab.click("Turn sound off")
  tab.reload()
  expect tab.is_visible("Turn sound on")
}
