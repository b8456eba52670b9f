import test_tabs
import server/scenarios { anonymous }
import server/two_worlds
import ./helpers { Farm, booking, canceling, noting_clear, open_farm, sowing }
import ./main { play }

with scenarios

test "a scientist keeps notes on a trial, which nobody else can open" with test_tabs {
  play(() => {
    farm = open_farm()
    id = farm.ann.send(booking("Hybrids", farm.maize, "A1"))
    tab = farm.ann.open_tab("/trials/{id}")
    tab.type("Notebook", "Line 7 is in the north half.")
    tab.click("Save notes")
    expect farm.ann.send(Server.notebook.notes(id)) == "Line 7 is in the north half."
    expect tab.is_visible("Save notes")

    for other in [copy farm.bo, copy farm.manager] {
      expect not other.open_tab("/trials/{id}").is_visible("Save notes")
      expect other.send(Server.notebook.notes(id)) fails e and e.kind is :forbidden
      expect other.send(Server.notebook.save(id, Edit.of("", "Mine"))) fails e
        and e.kind is :forbidden
    }

    farm.ann.send(canceling(farm.ann, id))
    expect farm.ann.send(Server.notebook.notes(id)) fails e and e.kind is :not_found
  })
}

// The tests below can't make up a note that's accepted, since that takes an overdue trial.
fn try_to_note_clear(farm: Farm, id: Str) {
  overdue = farm.ann.send(booking("Overdue", farm.wheat, "J6"))
  farm.ann.send(sowing(farm.ann, overdue, "2026-04-01"))
  farm.manager.send(noting_clear(farm.manager, overdue))
  _ = farm.manager.post_call(noting_clear(farm.manager, id))
}

// This plays twice, with different notes, and fails if any route then answers an outsider
// differently.
test "nobody else can tell what's in a notebook" {
  set_time_limit(5m)
  two_worlds.run(play, worlds => {
    farm = open_farm()
    id = farm.ann.send(booking("Hybrids", farm.maize, "A1"))
    _ = worlds.secretly_either(
      owner: farm.ann,
      outsiders: [copy farm.bo, copy farm.manager, anonymous()],
      () => farm.ann.post_call(Server.notebook.save(id, Edit.of("", "Line 7"))),
      () => farm.ann.post_call(Server.notebook.save(id, Edit.of("", "Line 12"))),
    )

    try_to_note_clear(farm, id)
  })
}

test "or whether a trial has one" {
  set_time_limit(5m)
  two_worlds.run(play, worlds => {
    farm = open_farm()
    id = farm.ann.send(booking("Hybrids", farm.maize, "A1"))
    _ = worlds.secretly(
      owner: farm.ann,
      outsiders: [copy farm.bo, copy farm.manager, anonymous()],
      () => farm.ann.post_call(Server.notebook.save(id, Edit.of("", "Line 7"))),
    )

    try_to_note_clear(farm, id)
  })
}
