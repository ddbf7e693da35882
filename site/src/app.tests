import test_tabs { BrowserTab, TestColor, css, open_blank_tab, open_tab, wait }

with test_tabs

fn open_flat() -> BrowserTab {
  tab = open_blank_tab()
  tab.add_gpu()
  tab.resize(640, 384)
  tab.set_frame_rate(4)
  tab.visit("/")
  wait(500ms)
  tab
}

test "at first there is only white salt, with ridges that are whiter still" {
  tab = open_flat()
  reds = List.filled_by(40, x => tab.color_at(css("canvas"), 300.0 + F64(x), 200.0).r)
  expect reds.all(red => red > 190)
  expect reds.any(red => red > 240) and reds.any(red => red < 230)
}

test "a browser with no GPU is told what it needs" {
  tab = open_tab("/")
  expect tab.is_visible("This page needs WebGPU.")
}
