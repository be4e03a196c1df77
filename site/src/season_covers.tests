// What the page shows of a monthly that names a season on some of its covers.
import test_tabs { css }
import ./rules/fixtures { five_years, with_long_summer, with_summer, with_summer_and_winter }
import ./steps { open_with }

with test_tabs

test "a monthly's season covers have its color, and start no new rhythm" {
  tab = open_with(five_years(each(with_summer, with_summer_and_winter, with_long_summer)))
  expect tab.texts(css(".eras button")) == ["Monthly 1950–1954"]
  expect tab.count(css(".shelf .held.monthly")) == tab.count(css(".shelf .held")) > 0
}
