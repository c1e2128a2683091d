import test_tabs { css, open_tab }

import ../helpers/figures { cycles_where, kwh_of, metered_kwh, setting_parts }
import ../helpers/screen { expect_breakdown, numbers, style_of }
import ../rules/homes { Judged }
import ../sample/fleet

with test_tabs

fn percent_lost(cycles: [Judged]) -> F64 {
  (100.0 * kwh_of(cycles, setting_parts) / metered_kwh(cycles)).round()
}

test "installers add to each other, and house types and weather narrow them" {
  tab = open_tab("/")
  tab.click("Tjäders Rör")
  tab.click("Kottes VVS")
  expect_breakdown(tab, "main", cycles_where(it => it.installer.name is "tjader" | "kotte"))

  tab.click("1970s brick")
  tab.click("Kottes VVS")
  tab.type("Warmest", "0")
  expect_breakdown(
    tab,
    "main",
    cycles_where(it => it.installer.name == "tjader" and it.house == :brick, high: 0),
  )
  expect tab.has_text(css(".finding"), "In 3 homes,")

  tab.click("Reset")
  expect not tab.is_checked("Tjäders Rör") and not tab.is_checked("1970s brick")
  expect tab.has_text(css(".finding"), "In 48 homes,")
}

test "each brush's figures follow the other brushes, and not its own" {
  tab = open_tab("/")
  tab.click("Lingon Värme")
  tab.click("Terraced")
  tab.type("Coldest", "0")

  expect numbers(tab, ".installers .share") == fleet.installers().map(installer => {
    percent_lost(cycles_where(it => it.installer == installer and it.house == :terraced, low: 0))
  })

  expect numbers(tab, ".houses .share") == House.all.map(house => {
    percent_lost(cycles_where(it => it.installer.name == "lingon" and it.house == house, low: 0))
  })

  // The weather chart still shows the band from -4 to -2 °C, for the chosen homes.
  cycles =
    cycles_where(it => it.installer.name == "lingon" and it.house == :terraced, low: -4, high: -2)
  top = numbers(tab, ".chart .level").max() else 0.0
  height = style_of(tab, ".chart > div:nth-of-type(10) .part-short_runs", "flex-basis")
  expect height.is_near(10_000.0 / top * kwh_of(cycles, [:short_runs]) / metered_kwh(cycles), 0.05)
}

test "the installers' bars share a scale" {
  tab = open_tab("/")
  widths = [2, 5].map(row => {
    style_of(tab, ".installers label:nth-of-type({row}) .part-overheated_water", "flex-basis")
  })

  shares = ["kotte", "tjader"].map(name => {
    cycles = cycles_where(it => it.installer.name == name)
    kwh_of(cycles, [:overheated_water]) / metered_kwh(cycles)
  })

  expect (widths[0] / widths[1]).is_near(shares[0] / shares[1], 0.001)
}

test "a brush that matches nothing says so, and offers a way back" {
  tab = open_tab("/")
  tab.click("Lingon Värme")
  tab.type("Warmest", "-18")
  expect tab.is_visible("No cycles match") and tab.count(css(".finding")) == 0
  expect tab.texts(css(".houses .share")) == ["–", "–", "–", "–"]

  tab.click("Show the whole fleet")
  expect not tab.is_visible("No cycles match") and tab.has_text(css(".finding"), "In 48 homes,")
}
