// Steps for page tests, which give places in the dish's own units.
import test_tabs { BrowserTab, TestColor, css, open_blank_tab, wait }
import ./geometry { Point, dish_radius }
import ./lab { Lab }
import ./scene { Scene }

// The same dish as the page opens with.
pub fn twin() -> Lab { Lab(Scene.wild.grow(1)) }

pub fn live_for(edit lab: Lab, seconds: Int) {
  for _ in 0..seconds * 4 { lab.advance(0.25, 1.0) }
}

pub fn draw_fence(edit lab: Lab, path: [Point]) {
  lab.start_fence(9, path[0])
  for place in path[1..] { lab.slide(9, place) }
  lab.finish(9)
}

pub fn click_fence(edit lab: Lab, place: Point) { draw_fence(edit lab, [place]) }

// This is for a dish that has no sea.
pub fn dab(edit lab: Lab, place: Point) { lab.dab(9, place, :blank) }

// Someone who asks for less motion gets a paused dish, so a test knows just what's in it.
pub fn open_paused() -> BrowserTab {
  tab = open_blank_tab()
  tab.set_reduced_motion(true)
  tab.visit("/")
  tab.set_frame_rate(10)
  tab
}

// The same on a screen so fine that even a thread or a grain covers whole pixels.
pub fn open_sharp() -> BrowserTab {
  tab = open_paused()
  tab.resize(1280, 800, pixel_ratio: 2.5)
  tab
}

pub fn canvas() -> Text { css("#slime") }

pub fn pixel(tab: BrowserTab, place: Point) -> Point {
  (place + dish_radius) * (tab.bounding_box(canvas()).width / (2.0 * dish_radius))
}

pub fn move_to(tab: BrowserTab, place: Point) {
  at = pixel(tab, place)
  tab.point_at(canvas(), at.x, at.y)
}

pub fn swipe(tab: BrowserTab, start: Point, end: Point) {
  move_to(tab, start)
  tab.pointer_down()
  move_to(tab, end)
  tab.pointer_up()
}

pub fn click_at(tab: BrowserTab, place: Point) {
  move_to(tab, place)
  tab.pointer_down()
  tab.pointer_up()
}

// Reads the canvas at many places, with no time passing in between.
pub type Picture { tab: BrowserTab, scale: F64 }

pub fn Picture.new(tab: BrowserTab) -> Picture {
  Picture { tab, scale: tab.bounding_box(canvas()).width / (2.0 * dish_radius) }
}

pub fn Picture.at(self, place: Point) -> TestColor {
  spot = (place + dish_radius) * @scale
  @tab.color_at(canvas(), spot.x, spot.y)
}

pub fn next_picture(tab: BrowserTab) -> Picture {
  wait(110ms)
  Picture(tab)
}

// What the next frame shows at a place.
pub fn color(tab: BrowserTab, place: Point) -> TestColor { next_picture(tab).at(place) }

pub fn shows_slime(tab: BrowserTab, place: Point) -> Bool {
  seen = color(tab, place)
  seen.a > 200 and seen.r > 170 and seen.g > 110
}

pub fn shows_oat(tab: BrowserTab, place: Point) -> Bool {
  seen = color(tab, place)
  seen.a == 255 and seen.r > seen.g > seen.b > 85
}

pub fn reading(tab: BrowserTab, id: Str) -> Text { tab.texts(css("#{id}")).join("") }
