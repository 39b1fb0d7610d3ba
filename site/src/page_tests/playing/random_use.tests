// Clicks, keys and reloads at random, which must never panic or hang the page.
import test_tabs { open_tab }

with test_tabs

test "random use never breaks the page" {
  set_time_limit(120s)
  open_tab("/").run_random_steps(60)
}

test "random use never breaks the page under a supposition" {
  set_time_limit(120s)
  tab = open_tab("/?case=12")
  tab.click("Ask for a hint")
  tab.click("Show me")
  tab.run_random_steps(40)
}
