import test_tabs { css, open_tab, role }

with test_tabs

test "the help gives the weights that the bids use" {
  tab = open_tab("/")
  tab.click("How it works")
  expect tab.has_text(css("dialog"), "beginning bids 10 times its part's priority")
  expect tab.has_text(css("dialog"), "holding on bids 4 times its priority")
  tab.click("Done")
  expect tab.is_focused("How it works")
}

test "the help explains every command for bars, and the break before a repeated note" {
  tab = open_tab("/")
  tab.click(role(:tab, "Drums"))
  buttons = tab.texts(css(".commands button"))
  tab.click("How it works")
  expect buttons.size == 7 and tab.texts(css("dialog strong")).last_items(7) == buttons
  expect tab.has_text(css("dialog"), "A repeated note has a break before it")
}

test "the help explains rescuing" {
  tab = open_tab("/")
  tab.click("How it works")
  expect tab.has_text(
    css("dialog"),
    "rescued bass, chord or drum note takes one slice without bidding",
  )
}
