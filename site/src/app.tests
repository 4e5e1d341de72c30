import test_tabs { open_tab, wait }
import ./looking { brightness, color_at, look_after, open_forest }

with test_tabs

test "a browser with no GPU is told so" {
  tab = open_tab("/")
  wait(100ms)
  expect tab.is_visible("This page needs WebGPU.")
}

test "a blue sky is over dark soil, and grass gives way to snow" {
  tab = open_forest()
  look_after(tab, 300ms)
  (sky, grass, soil) =
    (color_at(tab, -100.0, -58.0), color_at(tab, 0.0, 0.3), color_at(tab, 0.0, 50.0))
  expect sky.b > sky.r + 30
  expect grass.g > grass.r > grass.b
  expect brightness(soil) < 40

  look_after(tab, 12_600ms)
  expect brightness(color_at(tab, 0.0, 0.3)) > 180
}
