// Steps that the page's tests share.
import test_tabs { BrowserTab, TestColor, css, open_blank_tab, open_tab, wait }
import ./rules/flowers { Flower }
import ./rules/game { Plan }
import ./rules/meadow { Summer }
import ./rules/pouring { Pouring }
import ./saves { poured_left_text }

// The meadow is painted in every frame, so a test that waits is far quicker with few of them.
const frames_a_second = 2

// Opens the page with whatever is saved, which is how a test gets a second tab.
pub fn open_page(address: Str = "/") -> BrowserTab {
  tab = open_tab(address)
  tab.set_frame_rate(frames_a_second)
  tab
}

pub fn open_window(width: Int, height: Int, has_touch_screen: Bool) -> BrowserTab {
  tab = open_blank_tab()
  if has_touch_screen { tab.add_touch_screen() }
  tab.set_frame_rate(frames_a_second)
  tab.visit("/")
  tab.resize(width, height)
  tab
}

// Opens the page with these weeks already played, and poured left.
pub fn resume(summer: Summer, plans: [Plan], browser: Str = "tab") -> BrowserTab {
  open_save(poured_left_text(summer, plans), browser: browser)
}

pub fn open_save(text: Str, address: Str = "/", browser: Str = "tab") -> BrowserTab {
  tab = open_blank_tab(browser: browser)
  tab.set_frame_rate(frames_a_second)
  tab.store(:local, "diary", text)
  tab.visit(address)
  tab
}

pub fn place(tab: BrowserTab, plan: Plan) {
  for flower in plan { tab.click("Place a bee on {flower.title}") }
}

pub fn send(tab: BrowserTab, plan: Plan) {
  place(tab, plan)
  tab.click("Send the bees")
}

// Plays a week that brings some drops, and doesn't wait for them to run into the jars.
pub fn play(tab: BrowserTab, plan: Plan, right: Pouring = []) {
  send(tab, plan)
  wait(1s)
  for flower in right { tab.click("{flower.title} right") }
  tab.click("Pour")
}

// Takes the scout's advice for both the bees and the pouring. It needs reduced motion.
pub fn follow_scout(tab: BrowserTab, weeks: Int) {
  for _ in 0..weeks {
    for key in ["f", "s", "f", "p"] { tab.press(key) }
  }
}

// Taps a spot of the window, whatever has come to be there.
pub fn tap_at(tab: BrowserTab, x: F64, y: F64) {
  page = tab.bounding_box(css("main"))
  tab.finger_down(css("main"), x - page.x, y - page.y)
  tab.finger_up()
}

// The week, the coins and how full each open jar is. A notice would come before the jars.
pub fn standing(tab: BrowserTab) -> List<Text> {
  tab.texts(css("#date b, #coins, #open-jars small, #save-notice"))
}

pub fn notices(tab: BrowserTab) -> List<Text> { tab.texts(css("#save-notice p")) }

// The meadow's colors along a line across one patch, a fraction of the way down it.
pub fn colors_across(tab: BrowserTab, flower: Flower, down: F64) -> List<TestColor> {
  field = tab.bounding_box(css("#field"))
  plot = tab.bounding_box(css("#{flower.name} .plot"))
  List.filled_by(16, i => {
    x = plot.x - field.x + plot.width * F64(i + 2) / 20.0
    tab.color_at(css("#field"), x, plot.y - field.y + plot.height * down)
  })
}
