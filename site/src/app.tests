// Getting a GPU, and getting one again. The page's other tests are in tests/, by subject.
import test_tabs { open_tab, wait }
import ./tests/helpers/pages { draw, open_page }
import ./tests/helpers/pictures { look_at }

with test_tabs

test "a browser without WebGPU is told so" {
  expect open_tab("/").is_visible("This page needs WebGPU.")
}

test "the wall is drawn as spines of many shades, even after the GPU is lost" {
  set_time_limit(180s)
  tab = open_page()
  tab.lose_gpu(missing_for: 1s)
  wait(3s)
  draw(tab)
  shades = List.filled_by(12, k => look_at(tab, vec2(21 + F32(k) * 2, 689)).brightest())
  expect Set.of(shades).size >= 6 and shades.all(shade => 20 < shade < 120)
}
