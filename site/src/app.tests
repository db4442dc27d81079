import test_tabs { TestColor, css, open_tab, wait }

with test_tabs

test "the sheet starts as bare paper above a blue hillside" {
  tab = open_tab("/")
  wait(100ms)
  expect tab.color_at(css("canvas"), 1100, 200) == TestColor { r: 250, g: 243, b: 228, a: 255 }
  ground = tab.color_at(css("canvas"), 1100, 0.92 * tab.bounding_box(css("canvas")).height)
  expect ground.r < ground.g < ground.b
}
