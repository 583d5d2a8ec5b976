import test_tabs { BrowserTab, TestColor, css, open_blank_tab, open_tab, wait }

with test_tabs

test "a browser with no GPU is told so" {
  expect open_tab("/").is_visible("This page needs WebGPU.")
}

test "the vessels are drawn on a dark ground" {
  set_time_limit(120s)
  tab = open_blank_tab()
  tab.add_gpu()
  tab.resize(720, 485)
  tab.visit("/")
  wait(50ms)
  expect tab.color_at(css("canvas"), 110.0, 242.0).r > 200
  expect tab.color_at(css("canvas"), 700.0, 10.0).r < 40
}
