// Steps and questions that the page tests share. Places are holes of the board, with y running up.
import test_tabs { BrowserTab, becomes_true, css, open_blank_tab, open_tab }

// A few frames a second are enough for a test, and much quicker.
pub fn open_game(address: Str = "/") -> BrowserTab {
  tab = open_tab(address)
  tab.set_frame_rate(10)
  tab.click("Stop the crank")
  tab
}

// With reduced motion, the crank is still and the page scrolls at once.
pub fn open_phone(width: Int, height: Int) -> BrowserTab {
  tab = open_blank_tab()
  tab.add_touch_screen()
  tab.resize(width, height)
  tab.set_reduced_motion(true)
  tab.visit("/")
  tab.set_frame_rate(10)
  tab
}

// How far down the page has been scrolled.
pub fn scrolled(tab: BrowserTab) -> F64 { -tab.bounding_box(css(".game")).y }

pub fn scroll_to_middle(tab: BrowserTab, target: Str, screen_height: Int) {
  // The pointer has to be over the target first, which may itself scroll the page.
  tab.hover(target)
  box = tab.bounding_box(target)
  tab.scroll_by(target, 0.0, box.y + (box.height - F64(screen_height)) / 2.0)
}

pub fn point(tab: BrowserTab, x: Int, y: Int) { tab.point_at(css("#board"), F64(x), F64(-y)) }

pub fn hold(tab: BrowserTab, from: (Int, Int), to: (Int, Int)) {
  point(tab, from.0, from.1)
  tab.pointer_down()
  point(tab, to.0, to.1)
}

pub fn drag(tab: BrowserTab, from: (Int, Int), to: (Int, Int)) {
  hold(tab, from, to)
  tab.pointer_up()
}

pub fn click_at(tab: BrowserTab, x: Int, y: Int) { drag(tab, (x, y), (x, y)) }

pub fn load_pattern(tab: BrowserTab, name: Str) {
  tab.click("Pattern book")
  tab.click(name)
}

pub fn climb_at_once(tab: BrowserTab) {
  tab.click(css(".go"))
  tab.click("Skip to the end")
}

pub fn drag_and_climb(tab: BrowserTab, from: (Int, Int), to: (Int, Int)) {
  drag(tab, from, to)
  climb_at_once(tab)
}

pub fn choose_cliff(tab: BrowserTab, name: Str) { tab.click(css("[role=tab]", text: name)) }

pub fn click_if_enabled(tab: BrowserTab, button: Str) {
  if not tab.is_disabled(button) { tab.click(button) }
}

pub fn text_of(tab: BrowserTab, selector: Str) -> Text { tab.texts(css(selector)).join(" | ") }

pub fn has_pin_at(tab: BrowserTab, x: Int, y: Int) -> Bool {
  tab.count(css("#board .handle[cx='{x}'][cy='{-y}']")) == 1
}

pub fn has_gait(tab: BrowserTab, gait: Str) -> Bool {
  tab.attribute(gait, "aria-pressed") == "true"
}

pub fn scout_pin(tab: BrowserTab, pin: Str) {
  tab.press("s")
  tab.press_in(pin, "enter")
}

pub fn wait_for_marks(tab: BrowserTab) {
  expect becomes_true(
    5s,
    () => tab.count(css("#marks")) == 1 and tab.count(css("#marks .untried")) == 0,
  )
}

// A place is written as "(7, 0)" or "90°".
pub fn mark_at(place: Str) -> Text { css("#marks [aria-label^='{place}:']") }

// What the buttons in the Medals panel offer to bring back.
pub fn offered_bests(tab: BrowserTab) -> Text { text_of(tab, "#medals button .result") }

pub fn button_for(result: Str) -> Text { "{result} Bring back this design" }

pub fn bring_back(tab: BrowserTab, result: Str) { tab.click(button_for(result)) }
