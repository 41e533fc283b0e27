// The helpers that more than one file of page tests uses.
import random { Rng }
import shading { Vec2, vec2 }
import test_tabs { BoundingBox, BrowserTab, TestColor, css, open_blank_tab, wait }
import ../draft { Draft, StrandDraft }
import ../drawing/ink
import ../link
import ../motion/cell { Cell }
import ../motion/tail { Link }
import ../page/lens { Bars, Lens }
import ../plan { Plan, plan_of }
import ../rules/code { Bead, Word }
import ../track
import ../world { World }

// ## Opening the page

pub type Pointer = mouse | finger

// The page starts paused for someone who has asked for less motion. It's much quicker without a
// GPU. There are then no tags and the cell stands still, but the bars, cards and dialogs all work.
// Tabs in one `browser` share their storage.
pub fn open_page(
  address: Str = "/",
  size: (Int, Int) = (800, 560),
  pointer: Pointer = :mouse,
  has_gpu: Bool = true,
  is_paused: Bool = true,
  browser: Str = "tab",
) -> BrowserTab {
  tab = open_blank_tab(browser: browser)
  if has_gpu {
    tab.add_gpu()
    tab.set_gpu_drawing(false)
  }

  if pointer == :finger { tab.add_touch_screen() }
  if is_paused { tab.set_reduced_motion(true) }
  tab.resize(size.0, size.1)
  tab.visit(address)
  wait(100ms)
  tab
}

// Most are about a phone's size, where a card has to lie over the strands. Page tests draw their
// own cases, since one with parameters gets very few runs in Chromium.
pub fn draw_size(edit rng: Rng) -> (Int, Int) {
  (short, long) = (rng.between(320, 430), rng.between(440, 940))
  match rng.below(5) {
    0 | 1 => (short, long)
    2 | 3 => (long, short - 40)
    else => (long * 2, short * 2)
  }
}

// ## Pressing

pub fn middle(box: BoundingBox) -> Vec2 {
  vec2(F32(box.x + box.width / 2.0), F32(box.y + box.height / 2.0))
}

// A step names an element and a point in it, and can't name one that's behind a dialog.
fn locate(tab: BrowserTab, pixel: Vec2, on: Str = "html") -> (Text, F64, F64) {
  if tab.count(css("dialog")) == 0 { return (css(on), F64(pixel.x), F64(pixel.y)) }
  box = tab.bounding_box(css("dialog"))
  (css("dialog"), F64(pixel.x) - box.x, F64(pixel.y) - box.y)
}

// Presses whatever is at a pixel of the window. With `on: "canvas"`, that has to be the cell.
pub fn press(tab: BrowserTab, pointer: Pointer, pixel: Vec2, on: Str = "html") {
  (within, x, y) = locate(tab, pixel, on: on)
  if pointer == :finger {
    tab.finger_down(within, x, y)
    tab.finger_up()
  } else {
    tab.point_at(within, x, y)
    tab.pointer_down()
    tab.pointer_up()
  }
}

pub fn press_twice(tab: BrowserTab, pointer: Pointer, pixel: Vec2) {
  if pointer == :finger {
    press(tab, pointer, pixel)
    wait(100ms)
    press(tab, pointer, pixel)
  } else {
    // Two plain clicks wouldn't be numbered 1 and 2, as a real mouse's are.
    (within, x, y) = locate(tab, pixel)
    tab.point_at(within, x, y)
    tab.double_click(within)
  }
}

// Where the words of each strand of "One rare word" are in the window.
pub fn word_pixels(tab: BrowserTab) -> List<List<Vec2>> {
  [window, top, bottom] = ["canvas", ".top-bar", ".bottom-bar"].map(
    part => tab.bounding_box(css(part))
  ) else panic("three parts were measured")
  home = Cell { is_upright: window.height > window.width }
  cleared = Lens.fit(middle(window) * 2.0, home)
    .clear_of(Bars { top: F32(top.height), bottom: F32(bottom.height) }, home)
  World(:rare_word, home).tracks.map(track => track.rope.knots.map(knot => cleared.to_pixel(knot)))
}

// The words that nothing lies over, each with its pixel and what its card should say.
pub fn uncovered_words(tab: BrowserTab) -> List<(Vec2, Text)> {
  covers = tab.bounding_boxes(css(".tag, .no-gpu"))
  var found = List<(Vec2, Text)>()
  for strand, pixels in word_pixels(tab) {
    for word, pixel in pixels {
      point = BoundingBox { x: F64(pixel.x) - 1.0, y: F64(pixel.y) - 1.0, width: 2.0, height: 2.0 }
      if covers.any(cover => cover.overlaps(point)) { continue }
      found.push((pixel, "Word {word + 1} of strand {track.name_for(strand)}"))
    }
  }

  found
}

// ## Places in the cell

// These are for the usual window. The world is the same on every run, so a test makes a twin of it
// to learn where each thing should be.
pub const fitted: Lens = Lens.fit(vec2(800, 560), Cell {})

pub fn point_at(tab: BrowserTab, at: Vec2) {
  pixel = fitted.to_pixel(at).to_f64()
  tab.point_at(css("canvas"), pixel.x, pixel.y)
}

pub fn click_at(tab: BrowserTab, at: Vec2) {
  press(tab, :mouse, fitted.to_pixel(at), on: "canvas")
  wait(50ms)
}

// ## The picture

// Drawing is slow without a real GPU, so it's only turned on for the frames that a test looks at.
pub fn look(tab: BrowserTab) {
  tab.set_gpu_drawing(true)
  wait(35ms)
  tab.set_gpu_drawing(false)
}

fn color_at(tab: BrowserTab, at: Vec2) -> TestColor {
  pixel = fitted.to_pixel(at).to_f64()
  tab.color_at(css("canvas"), pixel.x, pixel.y)
}

// The most that any channel is off by.
fn difference(seen: TestColor, hex: Int) -> Int {
  (red, green, blue) = (seen.r - (hex >> 16), seen.g - ((hex >> 8) & 255), seen.b - (hex & 255))
  max(red.abs(), max(green.abs(), blue.abs()))
}

// Whether the picture has about this color at a place in the cell.
pub fn shows(tab: BrowserTab, at: Vec2, hex: Int) -> Bool {
  difference(color_at(tab, at), hex) <= 40
}

// A bead is tinted by its glint and its neighbors' glow, so this asks which bead it's most like.
pub fn bead_shows(tab: BrowserTab, link: Link) -> Bool {
  seen = color_at(tab, link.at)
  likeliest = Bead.all.min_by(bead => difference(seen, ink.bead_hex(bead)))
  likeliest == link.bead and difference(seen, ink.bead_hex(link.bead)) <= 60
}

// ## Tags and cards

pub fn expect_tags_apart(tab: BrowserTab, count: Size) {
  boxes = tab.bounding_boxes(css(".tag"))
  expect boxes.size == count
  for later, box in boxes {
    for other in boxes[..later] {
      is_beside = box.x >= other.x + other.width or other.x >= box.x + box.width
      expect is_beside or box.y >= other.y + other.height or other.y >= box.y + box.height
    }
  }
}

// Opens a card from the keyboard, by its strand's tag. With a `word`, it clicks that word of "One
// rare word" instead. Words count from 1, as they do on the card.
pub fn open_card(tab: BrowserTab, strand: Str, word: Size? = none) {
  number = word else return tab.press_in(css(".tag", showing: strand), "enter")
  twin = World(:rare_word).tracks.first_where(other => other.name == strand)
    else panic("there's no such strand")
  click_at(tab, twin.rope.knots[number - 1])
}

// Such as "Word 22 of strand A".
pub fn card_place(tab: BrowserTab) -> Text { tab.texts(css(".picker p")).join("") }

// Which word of which strand is at a place, as its card says.
pub fn word_at(tab: BrowserTab, at: Vec2) -> Text {
  tab.click("Swap")
  click_at(tab, at)
  said = card_place(tab)
  tab.press("escape")
  said
}

pub fn rarest_word(tab: BrowserTab, strand: Str) -> Text {
  tab.click(css(".tag b", text: strand))
  said = tab.texts(css(".picker hgroup > *"))
  tab.press("escape")
  "{said[1]} is {said[0][..3]}"
}

// Swaps a strand's rarest word.
pub fn swap_rarest(tab: BrowserTab, strand: Str, spelling: Str) {
  tab.click(css(".tag b", text: strand))
  tab.click(css(".synonym b", text: spelling))
}

// Mutates the word whose card is open.
pub fn mutate_to(tab: BrowserTab, spelling: Str) {
  tab.click("Mutate")
  tab.click(css(".mutation b", text: spelling))
}

// In "One rare word", A's rarest word is its star, word 22.
pub fn mutate_rarest(tab: BrowserTab, strand: Str, spelling: Str) {
  tab.click(css(".tag b", text: strand))
  mutate_to(tab, spelling)
}

// ## Lessons

pub fn shown_lesson(tab: BrowserTab) -> Text {
  tab.texts(css("[role=tab][aria-selected=true]")).join("")
}

pub fn address_of(strands: Str, title: plan.Title = "Mine") -> Text {
  "/#{link.write(Plan { ..plan_of(strands), title })}"
}

// Starting over offers Undo if there has been any edit.
pub fn expect_unedited(tab: BrowserTab) {
  tab.press("r")
  expect tab.count(css(".toast")) == 0
}

// The census's last column, in the order of `Word.all`.
pub fn census(tab: BrowserTab) -> List<Int> {
  tab.click("Count the carriers")
  totals = tab.texts(css("tbody tr > :nth-child(5)")).filter_map(total => total.to_int())
  tab.click("Close")
  totals
}

// ## The form

pub fn replace_text(tab: BrowserTab, field: Str, text: Str) {
  tab.type(field, "")
  tab.paste(field, text)
}

// What's in every field of the open form.
pub fn read_form(tab: BrowserTab) -> Draft {
  Draft {
    title: tab.value("Title"),
    hint: tab.value("Hint"),
    strands: List.filled_by(tab.count(css(".strand")), k => StrandDraft {
      letters: tab.value("Strand {track.name_for(k)}"),
      is_loop: tab.is_checked("{track.name_for(k)} is a loop"),
    }),
    readers: tab.value("Readers"),
    carriers: Word.all.map(word => tab.value("Carriers for {word.spelling()}")),
  }
}

// Each strand's words, as "Make a lesson" shows them.
pub fn messages(tab: BrowserTab) -> List<Text> {
  tab.click("Make a lesson")
  letters = read_form(tab).strands.map(one => one.letters)
  tab.click("Cancel")
  letters
}
