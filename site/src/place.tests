import test_tabs { css, open_tab }

import ./helpers/figures { cycles_where }
import ./helpers/screen { expect_breakdown }
import ./sample/fleet { Firm, home_count }

fn read_query(query: Str) -> Place {
  pairs = (query.strip_prefix("?") else query).split('&').list().map(pair => pair.cut('='))
  Place.read(
    fleet.installers(),
    home_count,
    name => pairs.first_where(pair => pair.0 == name).map(pair => Text(pair.1 else "")),
  )
}

type HomeId = Int where 0 <= it < home_count

test "a place is read back from its address" (
  weather: Bands,
  firms: List<Firm>,
  houses: List<House>,
  home: HomeId?,
) {
  choice = Choice { installers: firms.map(it => it.installer()), houses }
  place = Place { brush: Brush { weather, choice }, home }
  read_back = read_query(place.query())
  (before, after) = (place.brush.choice, read_back.brush.choice)
  expect read_back.home == place.home and read_back.brush.weather == place.brush.weather
  expect fleet.installers().all(it => after.installers.has(it) == before.installers.has(it))
  expect House.all.all(it => after.houses.has(it) == before.houses.has(it))
}

test "nonsense in an address is ignored" {
  expect read_query("from=cold&to=9223372036854775807&installers=,acme&houses&home=48") == Place {}
  expect read_query("from=10&to=-10").query() == "?from=10&to=12"
}

test "a link shows the same brush and the same home" with test_tabs {
  tab = open_tab("/")
  tab.type("Warmest", "0")
  tab.click("Kottes VVS")
  tab.click("Åkervägen 15")
  expect tab.address() == "/?from=-22&to=0&installers=kotte&home=33"

  friend = open_tab(tab.address(), browser: "friend")
  expect friend.texts(css("dialog h2")) == ["Åkervägen 15, Umeå"]
  friend.click("Close")
  expect friend.is_checked("Kottes VVS") and friend.value("Warmest") == "0"
  expect_breakdown(friend, "main", cycles_where(it => it.installer.name == "kotte", high: 0))
}

test "Back closes a home, and then undoes the brush" with test_tabs {
  tab = open_tab("/")
  tab.click("Kottes VVS")
  tab.click("Åkervägen 15")
  tab.back()
  expect tab.count(css("dialog")) == 0 and tab.is_checked("Kottes VVS")
  tab.back()
  expect not tab.is_checked("Kottes VVS") and tab.address() == "/"
}

test "a link to a home in weather that it never had says so" with test_tabs {
  tab = open_tab("/?from=-22&to=-20&home=0")
  expect tab.is_visible("This home never had such weather.") and tab.count(css(".verdict")) == 0
}
