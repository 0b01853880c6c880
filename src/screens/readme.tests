// The example in README.md, with the figures that it gives.
import test_tabs { BrowserTab, css }
import server/scenarios
import ../account { signed_in }
import ../main { play }
import ../team { press }

with scenarios, test_tabs

fn figures(tab: BrowserTab) -> List<Text> { tab.texts(css(".figures dd")) }

test "a newcomer loads the sample, and claims and confirms its best repair" {
  play(() => {
    tab = signed_in("admin").open_tab("/")
    press(tab, ["Lay out the array", "Load the sample array", "Board"])
    expect figures(tab)[..2] == ["106 of 150", "196 of 209"]
    expect tab.texts(css(".repairs li"))[0]
      == "+12 Piche Azul + Río Feliz Pair · 5 + 5 apart, and 2 more together"

    press(tab, [css(".repairs li:first-child a"), "Claim both", "Claim"])
    expect figures(tab)[0] == "106 of 150" and figures(tab)[3] == "2 worth +12 once confirmed"

    for (name, count) in [("Piche Azul", 111), ("Río Feliz", 118)] {
      press(tab, ["Visits", css(".stops li:first-child button", text: "Confirm repair")])
      expect tab.is_visible("Is {name} working again?")
      press(tab, ["Yes, it's working", "Board"])
      expect figures(tab)[0] == "{count} of 150"
    }
  })
}
