// These open the page with a GPU. The world is the same on every run, so a test makes a twin of it
// to learn where each thing should be, and then looks for it in the picture.
import shading { Vec2 }
import test_tabs { BrowserTab, css, open_blank_tab, wait }
import ./motion/cell { Cell }
import ./world { World }

with test_tabs

const fitted: Lens = Lens.fit(vec2(800, 560), Cell {})

// The page starts paused for someone who has asked for less motion.
fn open_page() -> BrowserTab {
  tab = open_blank_tab()
  tab.add_gpu()
  tab.set_reduced_motion(true)
  tab.resize(800, 560)
  tab.visit("/")
  wait(50ms)
  tab
}

// Whether the picture has about this color at a place in the cell.
fn shows(tab: BrowserTab, at: Vec2, hex: Int) -> Bool {
  pixel = fitted.to_pixel(at).to_f64()
  seen = tab.color_at(css("canvas"), pixel.x, pixel.y)
  errors = [Int(seen.r) - (hex >> 16), Int(seen.g) - ((hex >> 8) & 255), Int(seen.b) - (hex & 255)]
  errors.all(error => error.abs() <= 40)
}

test "each word is drawn at its knot, in the color of its bead" {
  set_time_limit(3m)
  tab = open_page()
  knots = World(:rare_word).tracks[1].rope.knots
  for k, hex in [0x45e3cd, 0xffc247, 0xff80b8, 0xa5e35a, 0x5aa7ff] {
    expect shows(tab, knots[k] - vec2(0, 0.29), hex)
  }
}

test "each bead's station is drawn in its color" {
  set_time_limit(3m)
  tab = open_page()
  stations = World(:rare_word).swarm.stations
  for k, hex in [0xffc247, 0xa5e35a, 0x45e3cd, 0x5aa7ff, 0xb98cff, 0xff80b8] {
    expect shows(tab, stations[k].at, hex)
  }
}

test "choosing a lesson shows its hint and its strands" {
  set_time_limit(3m)
  tab = open_page()
  tab.click("Roundabout")
  wait(50ms)
  expect tab.has_text(css(".hint"), "Nine readers")
  expect shows(tab, World(:roundabout).tracks[2].rope.knots[0] - vec2(0, 0.29), 0xff80b8)
}

test "without a GPU the page says so, and it draws again when the GPU comes back" {
  set_time_limit(3m)
  tab = open_page()
  expect not tab.is_visible("This page needs WebGPU.")
  tab.set_frame_rate(4)
  tab.lose_gpu()
  wait(3s)
  expect tab.is_visible("This page needs WebGPU.")
  wait(5s)
  expect shows(tab, World(:rare_word).swarm.stations[0].at, 0xffc247)
}
