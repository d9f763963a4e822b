import test_tabs { css, open_tab, wait }

test "the real synthesizer plays, rustles and stops without an error" with test_tabs {
  tab = open_tab("/")
  tab.click("Perform")
  wait(2.5s)
  expect tab.texts(css("[aria-current=true] .position")) == ["3"]
  tab.click("Shuffle now")
  tab.click("Stop")
  expect tab.browser_messages() == []
}
