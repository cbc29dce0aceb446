import test_tabs { css, role, wait }
import ./player { balls, choose, open_game, tees }
import ./rules/tip

data NoneForSecondSet {}

NoneForSecondSet is Patience {
  fn drafts(self, number: SetNumber) -> Int {
    if number == 2 { 0 } else { builder.most_drafts }
  }

  fn longest_plan(self) -> Int { tip.longest_plan }
}

with test_tabs, Patience = NoneForSecondSet {}

const apology = "This set couldn't be built. Please choose another."

test "a set that can't be built isn't offered, the page says so, and another set opens" {
  tab = open_game(each("/?set=2", "/?set=1"))
  choose(tab, "Sets")
  choose(tab, "Set 2: Garage Days")
  wait(100ms)
  expect tab.texts(css(".news")) == [apology]
  expect tab.count(css(".green")) == 0 and not tab.is_visible(role(:button, "Putt"))

  choose(tab, "Sets")
  choose(tab, "Set 1: Sound Check")
  wait(100ms)
  expect balls(tab) == tees and tab.is_visible(role(:button, "Putt"))
  expect not tab.is_visible(apology)
}
