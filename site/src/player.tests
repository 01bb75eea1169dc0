// Steps that the page's tests share.
import test_tabs { BrowserTab, TestColor, css, open_blank_tab, wait }
import ./rules/flowers { Flower }
import ./rules/game { Plan }
import ./rules/meadow { Summer }
import ./rules/pouring { Pouring }

// Three weeks of summer 7, from which the tests' answers are worked out by hand. These are the
// rolls, in the order in which they're poured if they all go left.
//   Week 1: Moonclover 8 8, Emberpoppy 1, Sunspur 2, Fenstar 1
//   Week 2: Moonclover 5 8, Blushwort 3 3 3
//   Week 3: Blushwort 5, Moonclover 4 9 7, Sunspur 4
pub const opening: List<Plan> = [
  [:moonclover, :moonclover, :emberpoppy, :sunspur, :fenstar],
  [:blushwort, :blushwort, :blushwort, :moonclover, :moonclover],
  [:moonclover, :moonclover, :moonclover, :sunspur, :blushwort],
]

fn weeks_text(weeks: [List<Flower>]) -> Text {
  "[{weeks.map(week => "[{week.map(flower => "\"{flower.name}\"").join(",")}]").join(",")}]"
}

// A save from when there was one jar, which opens with every week poured left.
pub fn diary_text(summer: Summer, plans: [Plan]) -> Text {
  "\{\"summer\":{summer},\"plans\":{weeks_text(plans)}}"
}

// A save as the page writes it now.
pub fn two_jar_text(summer: Summer, plans: [Plan], pourings: [Pouring]) -> Text {
  diary_text(summer, plans).replace("}", ",\"open_jars\":2,\"pourings\":{weeks_text(pourings)}}")
}

// Opens the page with these weeks already played.
pub fn resume(summer: Summer, plans: [Plan], browser: Str = "tab") -> BrowserTab {
  open_save(diary_text(summer, plans), browser: browser)
}

pub fn open_save(text: Str, address: Str = "/", browser: Str = "tab") -> BrowserTab {
  tab = open_blank_tab(browser: browser)
  tab.set_frame_rate(2)
  tab.store(:local, "diary", text)
  tab.visit(address)
  tab
}

pub fn place(tab: BrowserTab, plan: Plan) {
  for flower in plan { tab.click("Place a bee on {flower.title}") }
}

pub fn send(tab: BrowserTab, plan: Plan) {
  place(tab, plan)
  tab.click("Send the bees")
}

// Plays a week that brings some drops, and doesn't wait for them to run into the jars.
pub fn play(tab: BrowserTab, plan: Plan, right: Pouring = []) {
  send(tab, plan)
  wait(1s)
  for flower in right { tab.click("{flower.title} right") }
  tab.click("Pour")
}

// The meadow's colors along a line across one patch, a fraction of the way down it.
pub fn colors_across(tab: BrowserTab, flower: Flower, down: F64) -> List<TestColor> {
  field = tab.bounding_box(css("#field"))
  plot = tab.bounding_box(css("#{flower.name} .plot"))
  List.filled_by(16, i => {
    x = plot.x - field.x + plot.width * F64(i + 2) / 20.0
    tab.color_at(css("#field"), x, plot.y - field.y + plot.height * down)
  })
}
