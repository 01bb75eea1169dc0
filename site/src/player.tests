// Steps that the page's tests share.
import test_tabs { BrowserTab, open_blank_tab }
import ./rules/game { Plan }
import ./rules/meadow { Summer }

// Three weeks of summer 7, from which the tests' answers are worked out by hand. These are the
// rolls, in the order in which they're poured.
//   Week 1: Moonclover 8 8, Emberpoppy 1, Sunspur 2, Fenstar 1
//   Week 2: Moonclover 5 8, Blushwort 3 3 3
//   Week 3: Blushwort 5, Moonclover 4 9 7, Sunspur 4
pub const opening: List<Plan> = [
  [:moonclover, :moonclover, :emberpoppy, :sunspur, :fenstar],
  [:blushwort, :blushwort, :blushwort, :moonclover, :moonclover],
  [:moonclover, :moonclover, :moonclover, :sunspur, :blushwort],
]

pub fn diary_text(summer: Summer, plans: [Plan]) -> Text {
  weeks = plans.map(plan => "[{plan.map(flower => "\"{flower.name}\"").join(",")}]")
  "\{\"summer\":{summer},\"plans\":[{weeks.join(",")}]}"
}

// Opens the page with these weeks already played.
pub fn resume(summer: Summer, plans: [Plan]) -> BrowserTab {
  tab = open_blank_tab()
  tab.set_frame_rate(5)
  tab.store(:local, "diary", diary_text(summer, plans))
  tab.visit("/")
  tab
}

pub fn place(tab: BrowserTab, plan: Plan) {
  for flower in plan { tab.click("Place a bee on {flower.title}") }
}

pub fn play(tab: BrowserTab, plan: Plan) {
  place(tab, plan)
  tab.click("Send the bees")
}
