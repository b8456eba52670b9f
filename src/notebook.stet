// A scientist's private notes on a trial, such as which lines are in which plot.
import calls { Edit }
import server/backend { User }
import server/private_rows { Private }
import ./access
import ./state { Notebook, State }

pub type Notes = state.Notes

export query notes(user: User, db: State, id: Text) -> Notes { access.own_notes(db, user, id) }

export query my_notes(user: User, db: State, ids: Set<Text>) -> List<(Text, Notes)> {
  access.own_notes_among(db, user, ids.keys())
}

export mutation save(user: User, edit db: State, id: Text, change: Edit<Notes>) -> Notes {
  text = change.over(access.own_notes(db, user, id))
  db.notebooks.put(id, Private(user.id, Notebook { text }))
  text
}
