import test_tabs { css, open_tab, wait }

test "the house opens with all twelve rooms let" with test_tabs {
  tab = open_tab("/")
  expect tab.count(css(".bedroom")) == 12 and tab.count(css(".to-let")) == 0
}

test "the week plays, pauses, changes speed and comes round again" with test_tabs {
  tab = open_tab("/")
  expect tab.texts(css(".time")) == ["Monday 6:55 am"]
  wait(2300ms)
  tab.click("Pause")
  wait(5s)
  expect tab.texts(css(".time")) == ["Monday 6:59 am"]
  tab.type("Time of the week", "6719")
  expect tab.texts(css(".time")) == ["Sunday 9:59 pm"]
  tab.click("Bustle")
  wait(670ms)
  expect tab.texts(css(".time")) == ["Monday 6:05 am"]
}

test "the tower's clock tells the time" with test_tabs {
  tab = open_tab("/")
  expect tab.attribute(css(".hour-hand"), "transform") == "rotate(207)"
  expect tab.attribute(css(".minute-hand"), "transform") == "rotate(330)"
}

test "whoever has the day off is in the garden" with test_tabs {
  tab = open_tab("/")
  expect tab.count(css(".servant")) == 6 and tab.count(css(".servant.resting")) == 0
  tab.type("Time of the week", "6000")
  expect tab.count(css(".servant.resting")) == 1
  expect tab.attribute(css(".servant.resting"), "data-tip") == "Ada, housemaid"
}
