import test_tabs { css }
import ./player { color_at, figures, is_clay, open_workshop }

with test_tabs

test "the page opens at the first order" {
  tab = open_workshop()
  expect tab.texts(css(".ticket h2")) == ["Tea cup"]
  expect figures(tab) == ["0", "2", "0%"]
}

// At 43 mm up, the cup's outline has a radius of 39 mm, and its blank has one of about 49 mm.
test "the blank is drawn, and is shaded outside the outline" {
  tab = open_workshop()
  expect is_clay(color_at(tab, -47, 43)) and not is_clay(color_at(tab, -52, 43))
  expect color_at(tab, -41, 43).r < color_at(tab, -37, 43).r - 30
}
