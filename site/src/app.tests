import test_tabs { BrowserTab, TestColor, css, open_blank_tab, open_tab, wait }

with test_tabs

test "a browser with no GPU is told so" {
  expect open_tab("/").is_visible("This page needs WebGPU.")
}

test "the heart is full of red cells and the tissue is pink, on a dark ground" {
  set_time_limit(120s)
  tab = open_blank_tab()
  tab.add_gpu()
  tab.resize(720, 485)
  tab.visit("/")
  wait(50ms)
  heart = List.filled_by(10, k => tab.color_at(css("canvas"), 85.0 + F64(k), 242.0))
  expect heart.any(color => color.r > 200 and color.g < 170)
  tissue = List.filled_by(10, k => tab.color_at(css("canvas"), 300.0 + F64(k), 150.0))
  expect tissue.any(color => color.r > color.g + 20 and color.g > 150)
  expect tab.color_at(css("canvas"), 700.0, 10.0).r < 40
}
