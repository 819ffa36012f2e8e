import test_tabs { BrowserTab, TestColor, css, open_blank_tab, open_tab, wait }

with test_tabs

// In a window of this size, a cell is one pixel, and the ground is 190 pixels down.
fn open_orchard() -> BrowserTab {
  tab = open_blank_tab()
  tab.add_gpu()
  tab.resize(1024, 600)
  tab.set_frame_rate(10)
  tab.visit("/")
  wait(300ms)
  tab
}

fn color_at(tab: BrowserTab, x: F64, y: F64) -> TestColor {
  tab.color_at(css("canvas"), x, y + 190)
}

test "a trunk stands where the first tree is planted" {
  set_time_limit(3m)
  tab = open_orchard()
  expect color_at(tab, 137, -10).r > color_at(tab, 160, -10).r + 40
}

test "a browser with no GPU is told why there's nothing to see" {
  expect open_tab("/").is_visible("This page needs WebGPU.")
}
