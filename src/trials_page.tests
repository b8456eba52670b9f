// The table of trials.
import test_tabs { css }
import server/scenarios { becomes_true }
import ./account { joined }
import ./demo { busy_farm }
import ./main { play }

with scenarios, test_tabs

test "the table lists every trial, the latest sowing first, and can be searched" {
  set_time_limit(2m)
  play(() => {
    tab = busy_farm().tomas.open_tab("/trials")
    expect tab.texts(css("tbody .badge")) == [
      "Booked", "Booked", "At risk", "Booked", "Growing", "At risk", "Growing", "Growing",
      "Flowering", "Harvested",
    ]

    tab.type("Search", "drought")
    expect becomes_true(5s, () => tab.count(css("tbody tr")) == 1)
    expect tab.texts(css("tbody td"))[..7] == [
      "Drought-tolerant hybrids",
      "Maize",
      "Amara Okafor",
      "A1, B1, A2, B2",
      "Mar 11, 2027",
      "Jun 1 to Jun 16, 2027",
      "Aug 28, 2027",
    ]
    tab.click("Drought-tolerant hybrids")
    expect tab.is_visible("Mar 11, 2027 (8 days late)")
  })
}

test "an empty table says so" {
  play(() => {
    expect joined("ann").open_tab("/trials").is_visible("No trials are booked yet.")
  })
}
