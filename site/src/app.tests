// The page as a whole. Its other tests are in page_tests/, with a file for each subject.
import test_tabs { css }
import ./page_tests/helpers { open_page }

with test_tabs

test "no run of clicks and keys makes the page panic" {
  set_time_limit(20m)
  tab = open_page()
  tab.run_random_steps(60)
  expect tab.is_visible(css("canvas"))
}
