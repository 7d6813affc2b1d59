import test_tabs { open_tab, wait }
import ./looking { draw, look, open_page }

with test_tabs

test "the wall is drawn as spines of many shades, even after the GPU is lost" {
  tab = open_page()
  tab.lose_gpu(missing_for: 1s)
  wait(3s)
  draw(tab)
  shades = List.filled_by(12, k => look(tab, 21 + F32(k) * 2, 689).brightest())
  expect Set.of(shades).size >= 6 and shades.all(shade => 20 < shade < 120)
}

test "a browser without WebGPU is told so" {
  expect open_tab("/").is_visible("This page needs WebGPU.")
}
