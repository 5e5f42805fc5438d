// Steps for page tests, and ways to read the page back. Places are in the dish's own units.
import test_tabs { BoundingBox, BrowserTab, TestColor, css, open_blank_tab, wait }
import ../geometry { Point, dish_radius, point }

// Someone who asks for less motion gets a paused dish, so a test knows just what's in it.
pub fn open_paused() -> BrowserTab {
  tab = open_blank_tab()
  tab.set_reduced_motion(true)
  tab.visit("/")
  tab.set_frame_rate(10)
  tab
}

// The same on a screen so fine that even a thread or a grain covers whole pixels.
pub fn open_sharp() -> BrowserTab {
  tab = open_paused()
  tab.resize(1280, 800, pixel_ratio: 2.5)
  tab
}

pub fn open_blank() -> BrowserTab {
  tab = open_paused()
  tab.click("Blank")
  tab
}

pub fn canvas() -> Text { css("#slime") }

pub fn pixel(tab: BrowserTab, place: Point) -> Point {
  (place + dish_radius) * (tab.bounding_box(canvas()).width / (2.0 * dish_radius))
}

pub fn middle_of(box: BoundingBox) -> Point {
  point(box.x + box.width / 2.0, box.y + box.height / 2.0)
}

pub fn move_to(tab: BrowserTab, place: Point) {
  at = pixel(tab, place)
  tab.point_at(canvas(), at.x, at.y)
}

// Presses, moves once and lets go, with whichever tool is chosen.
pub fn drag_pointer(tab: BrowserTab, start: Point, end: Point) {
  move_to(tab, start)
  tab.pointer_down()
  move_to(tab, end)
  tab.pointer_up()
}

pub fn click_at(tab: BrowserTab, place: Point) {
  move_to(tab, place)
  tab.pointer_down()
  tab.pointer_up()
}

pub fn reading(tab: BrowserTab, id: Str) -> Text { tab.texts(css("#{id}")).join("") }

pub fn message_count(tab: BrowserTab) -> Int { tab.count(css(".toast")) }

// Reads the canvas at many places, with no time passing in between.
pub type Picture { tab: BrowserTab, scale: F64 }

pub fn Picture.new(tab: BrowserTab) -> Picture {
  Picture { tab, scale: tab.bounding_box(canvas()).width / (2.0 * dish_radius) }
}

pub fn Picture.at(self, place: Point) -> TestColor {
  spot = (place + dish_radius) * @scale
  @tab.color_at(canvas(), spot.x, spot.y)
}

// Whether a place is painted in just this color, however faintly.
pub fn Picture.shows(self, place: Point, paint: TestColor) -> Bool {
  TestColor { ..@at(place), a: paint.a } == paint
}

pub fn next_picture(tab: BrowserTab) -> Picture {
  wait(110ms)
  Picture(tab)
}

// What the next frame shows at a place.
pub fn color(tab: BrowserTab, place: Point) -> TestColor { next_picture(tab).at(place) }

pub fn shows(tab: BrowserTab, place: Point, paint: TestColor) -> Bool {
  next_picture(tab).shows(place, paint)
}

// These are copied from the paint_ files, and not shared, so that a slip there is noticed.
pub const fence_purple = TestColor { r: 0x3a, g: 0x2f, b: 0x63 }
pub const barrier_gray = TestColor { r: 0x2b, g: 0x37, b: 0x33 }
pub const sea_blue = TestColor { r: 0x0c, g: 0x22, b: 0x30 }
pub const tag_cream = TestColor { r: 0xf4, g: 0xf1, b: 0xe4 }
pub const no_entry_pink = TestColor { r: 0xff, g: 0x7a, b: 0xd9 }

// Slime, flakes and scratches are shaded or see-through, so each is known by a range of colors.
pub fn is_slime_yellow(seen: TestColor) -> Bool { seen.r > 170 and seen.g > 110 }

pub fn shows_slime(tab: BrowserTab, place: Point) -> Bool {
  seen = color(tab, place)
  seen.a > 200 and is_slime_yellow(seen)
}

pub fn shows_oat(tab: BrowserTab, place: Point) -> Bool {
  seen = color(tab, place)
  seen.a == 255 and seen.r > seen.g > seen.b > 85
}

pub fn shows_scratch(tab: BrowserTab, place: Point) -> Bool { color(tab, place).r > 250 }
