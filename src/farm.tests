import test_tabs { css, role }
import server/scenarios { wait }
import ../share/field { plots }
import ./account { joined, signed_in }
import ./helpers { booking, harvesting, open_farm, refusal, sowing }
import ./main { play }
import ./trials

test "a plot can be closed on the day after its trial's harvest, and not on that day"
    with scenarios {
  play(() => {
    farm = open_farm()
    _ = farm.ann.send(booking("Planned", farm.wheat, "A1", "03-01 03-01 03-01 03-02"))
    cut = farm.ann.send(booking("Cut early", farm.wheat, "F1", "03-01 06-01 06-10 09-01"))
    farm.ann.send(sowing(farm.ann, cut, "03-01"))
    wait(24h)
    farm.ann.send(harvesting(farm.ann, cut, "03-02"))
    (plot, name) = each(("A1", "Planned"), ("F1", "Cut early"))
    closing = Server.farm.set_layout(Edit.of(Field {}, Field { closed: plots(plot) }))
    expect refusal(farm.manager, closing) == "{plot} can't be closed until “{name}” is over."
    wait(24h)
    expect farm.manager.send(closing).closed == plots(plot)
  })
}

test "a manager resizes the field and closes a plot" with scenarios, test_tabs {
  play(() => {
    manager = signed_in("admin")
    tab = manager.open_tab("/layout")
    expect tab.count(css(".plot")) == 60
    tab.click("J6: open")
    tab.type("Columns", "4")
    tab.type("Rows", "3")
    tab.type("Plot width (m)", "1.5")
    tab.click("B2: open")
    expect tab.count(css(".plot")) == 12 and tab.is_visible("B2: closed")
    expect tab.is_visible("11 open plots on 12 m × 34 m")
    tab.click("Save the layout")
    expect manager.send(Server.trials.board()).field
      == Field { columns: 4, rows: 3, plot_width: 1.5, closed: plots("B2") }
  })
}

test "a layout that isn't saved yet is still there after a look at another screen"
    with scenarios, test_tabs {
  play(() => {
    manager = signed_in("admin")
    tab = manager.open_tab("/layout")
    tab.type("Rows", "3")
    tab.click("B2: open")
    tab.click("Trials")
    tab.back()
    tab.click("Save the layout")
    expect manager.send(Server.trials.board()).field == Field { rows: 3, closed: plots("B2") }
  })
}

test "the arrow keys move among the plots" with scenarios, test_tabs {
  play(() => {
    tab = signed_in("admin").open_tab("/layout")
    tab.focus("A1: open")
    for key in ["left", "right", "right", "down"] { tab.press(key) }
    expect tab.is_focused(role(:button, "C2: open"))
  })
}

test "the layout is refused from a scientist, a stale screen, or with an unknown zone"
    with scenarios {
  play(() => {
    manager = signed_in("admin")
    wider = Server.farm.set_layout(Edit.of(Field {}, Field { columns: 12 }))
    expect joined("ann").send(wider) fails e and e.kind is :forbidden
    on_mars = Server.farm.set_layout(Edit.of(Field {}, Field { time_zone: "Mars" }))
    expect manager.send(on_mars) fails e and e.message == "Choose a time zone from the list."
    _ = manager.send(wider)
    expect manager.send(Server.farm.set_layout(Edit.of(Field {}, Field { rows: 9 }))) fails e
      and e.code == "changed_elsewhere"
  })
}
