import test_tabs { BrowserTab, css }
import ../player { open_game }

with test_tabs

// Finds something that's drawn at the center of a cell, on one bandmate's green.
fn at(name: Str, center: Str, part: Str) -> Text {
  css(".green.member-{name} [transform='translate({center})'] > .{part}")
}

fn patch(tab: BrowserTab, name: Str, hazard: Str) -> Text {
  tab.attribute(css(".green.member-{name} .{hazard}"), "d") else ""
}

test "each cup is drawn where its ball drops" {
  tab = open_game()
  for (name, x) in [("marge", 250), ("dex", 150), ("ola", 250), ("juno", 350), ("rory", 350)] {
    expect tab.count(at(name, "{x} 150", "cup")) == 1
  }
}

test "each hazard is drawn as itself, in its own place" {
  tab = open_game()
  expect patch(tab, "marge", "sand").starts_with("M118 318") and patch(tab, "marge", "water") == ""
  expect patch(tab, "juno", "water").starts_with("M218 118")
  expect patch(tab, "rory", "ice").starts_with("M118 318")
  expect tab.count(at("dex", "350 250", "drum")) == 1
}

test "a slope's arrows point the way that it carries a ball" {
  tab = open_game()
  expect tab.attribute(at("ola", "250 350", "slope"), "transform") == "rotate(90)"
  rests_at = tab.attribute(css(".member-ola .will-rest"), "cx")?.to_int() else panic("no ring")
  expect rests_at > 300
}
