import test_tabs { css, open_tab }

test "the first screen's map has each meeting point, and the minutes along each path"
    with test_tabs {
  tab = open_tab("/")
  expect tab.texts(css(".place"))
    == ["Snow Garden", "Clubhouse", "Meadow Lift", "Gondola", "Larch Chair"]
  expect tab.texts(css(".minutes")) == ["4 min", "7 min", "5 min", "10 min", "11 min", "9 min"]
}
