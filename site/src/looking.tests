// Helpers for the tests that look at the page. Points are in the wall's units.
import shading { Vec2, vec2 }
import test_tabs { BrowserTab, css, open_blank_tab, wait }

pub fn open_page() -> BrowserTab {
  tab = open_blank_tab()
  tab.add_gpu()
  tab.resize(1000, 680)
  tab.set_frame_rate(10)
  tab.visit("/")
  draw(tab)
  tab
}

// Drawing in software is slow, so it's only turned on for the frames that are looked at.
pub fn draw(tab: BrowserTab) {
  tab.set_gpu_drawing(true)
  wait(200ms)
  tab.set_gpu_drawing(false)
}

// Where a point is on the canvas while the whole wall is in view.
pub fn pixel_of(tab: BrowserTab, point: Vec2) -> (F64, F64) {
  box = tab.bounding_box(css("canvas"))
  scale = min(box.width / 1378, box.height / 748)
  (box.width / 2 + F64(point.x - 675) * scale, box.height / 2 + F64(point.y - 360) * scale)
}

pub data Seen { r: Int, g: Int, b: Int }

pub fn Seen.brightest(self) -> Int { max(@r, max(@g, @b)) }

pub fn look(tab: BrowserTab, x: F32, y: F32) -> Seen {
  (left, top) = pixel_of(tab, vec2(x, y))
  color = tab.color_at(css("canvas"), left, top)
  Seen { r: color.r, g: color.g, b: color.b }
}
