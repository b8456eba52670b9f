import test_tabs { css }
import server/scenarios { Call, anonymous }
import ../share/planting { maize, wheat }
import ./account { joined, signed_in }
import ./main { play }

with scenarios

test "a manager adds, edits and removes a crop" with test_tabs {
  play(() => {
    tab = signed_in("admin").open_tab("/crops")
    expect tab.is_visible("No crops are listed yet.")
    tab.click("Add a crop")
    tab.type("Name", "Maize")
    tab.type("Pollen travels (m)", "-5")
    tab.type("Plot rests (days)", "365")
    tab.click("Save")
    expect tab.is_visible("Enter whole meters, from 0 to 100,000.")
    tab.type("Pollen travels (m)", "200")
    tab.click("Save")
    expect tab.texts(css("tbody td"))[..3] == ["Maize", "200 m", "365 days"]

    tab.click("Edit Maize")
    tab.type("Plot rests (days)", "1")
    tab.click("Save")
    expect tab.texts(css("tbody td"))[..3] == ["Maize", "200 m", "1 day"]

    tab.click("Remove Maize")
    tab.click("Remove")
    expect tab.is_visible("No crops are listed yet.")
  })
}

test "a crop's flowering margin begins as 0, and can be up to 60 whole days" with test_tabs {
  play(() => {
    tab = signed_in("admin").open_tab("/crops")
    tab.click("Add a crop")
    tab.type("Name", "Maize")
    tab.type("Pollen travels (m)", "25")
    tab.type("Plot rests (days)", "365")
    tab.click("Save")
    expect tab.texts(css("tbody td"))[3] == "0 days"

    tab.click("Edit Maize")
    for refused in ["61", "-1"] {
      tab.type("Flowering margin (days)", refused)
      tab.click("Save")
      expect tab.is_visible("Enter whole days, from 0 to 60.")
    }

    tab.type("Flowering margin (days)", "60")
    tab.click("Save")
    expect tab.texts(css("tbody td"))[3] == "60 days"
  })
}

test "the server refuses a margin that's out of range too" {
  play(() => {
    manager = signed_in("admin")
    (margin, status) = each(("61", 400), ("-1", 400), ("1.5", 400), ("60", 200))
    call = manager.new_call(Server.crops.add(Crop { ..maize, flowering_margin: 59 }))
    expect Call { ..call, body: call.body.replace("59", margin) }.send().status() == status
  })
}

test "a crop can't be listed twice, however its name is typed" {
  play(() => {
    manager = signed_in("admin")
    _ = manager.send(Server.crops.add(maize))
    wheat_id = manager.send(Server.crops.add(wheat))
    twin = Crop { ..wheat, name: " MAIZE " }
    expect manager.send(Server.crops.add(twin)) fails e and e.message == "Maize is already listed."
    expect manager.send(Server.crops.update(wheat_id, Edit.of(wheat, twin))) fails e
      and e.message == "Maize is already listed."
  })
}

test "nor with a doubled space, or a pasted character that can't be seen" {
  play(() => {
    manager = signed_in("admin")
    _ = manager.send(Server.crops.add(Crop { ..wheat, name: "Faba bean" }))
    twin = Crop { ..wheat, name: each("Faba  bean", "Faba bean\u{200b}") }
    expect manager.send(Server.crops.add(twin)) fails e
      and e.message == "Faba bean is already listed."
  })
}

table Disguise    | space: Str | unseen: Str {
  doubled         | "  "       | ""
  tab             | "\t"       | ""
  no_break        | "\u{a0}"   | ""
  zero_width      | " "        | "\u{200b}"
  soft_hyphen     | " \u{ad} " | "\u{ad}"
  byte_order_mark | " "        | "\u{feff}"
}

test "names are the same exactly when they read the same" (
  is_spelled_alike: Bool,
  is_split_alike: Bool,
  disguise: Disguise,
  is_upper: Bool,
) {
  play(() => {
    manager = signed_in("admin")
    _ = manager.send(Server.crops.add(Crop { ..wheat, name: "Faba bean" }))
    first = if is_spelled_alike { "Fa{disguise.unseen}ba" } else { "Fa{disguise.unseen}va" }
    second = if is_split_alike { "{disguise.unseen}bean" } else { "be{disguise.space}an" }
    typed = "{first}{disguise.space}{second}"
    name = if is_upper { typed.upper_ascii() } else { typed }
    reply = manager.post_call(Server.crops.add(Crop { ..wheat, name }))
    expect reply.status() == if is_spelled_alike and is_split_alike { 400 } else { 200 }
  })
}

test "a scientist reads the crops but can't change them, and a visitor can't read them"
    with test_tabs {
  play(() => {
    id = signed_in("admin").send(Server.crops.add(maize))
    ann = joined("ann")
    tab = ann.open_tab("/crops")
    expect tab.is_visible("25 m")
    expect not tab.is_visible("Add a crop") and not tab.is_visible("Edit Maize")

    expect ann.send(Server.crops.add(wheat)) fails e and e.kind is :forbidden
    expect ann.send(Server.crops.update(id, Edit.of(maize, wheat))) fails e and e.kind is :forbidden
    expect ann.send(Server.crops.remove(Seen.of(ListedCrop { id, crop: maize }))) fails e
      and e.kind is :forbidden
    expect anonymous().send(Server.crops.list()) fails e and e.kind is :signed_out
  })
}
