// Proves that a notebook makes no difference to what anyone but its scientist is told. Nothing
// calls this code. It covers the calls in `Request`, so add a case there for each new query.
import calls { Edit }
import server/backend { Now, User }
import server/private_rows { Private }
import ../share/board { Board }
import ./account
import ./crops
import ./crops { ListedCrop }
import ./notebook
import ./state { Notebook, Notes, State }
import ./trials

pub type Request =
  | board
  | crops
  | my_name
  | notes(id: Text)
  | my_notes(ids: Set<Text>)
  | save_notes(id: Text, change: Edit<Notes>)

type Reply = board(Board) | crops(List<ListedCrop>) | text(Text) | texts(List<(Text, Notes)>)
type Outcome<E> = replied(Reply) | refused(E)

fn reply_to(edit db: State, user: User, now: Now, request: Request) -> Reply {
  match request {
    :board => :board(trials.board(user, db, now))
    :crops => :crops(crops.list(user, db))
    :my_name => :text(account.my_name(user, db))
    :notes(id) => :text(notebook.notes(user, db, id))
    :my_notes(ids) => :texts(notebook.my_notes(user, db, ids))
    :save_notes(id, change) => :text(notebook.save(user, edit db, id, change))
  }
}

fn outcome<E>(call: fn() -> Reply fails E) -> Outcome<E> {
  :replied(call() catch refusal { return :refused(refusal) })
}

// Beginning, rewriting or deleting the notebook of someone else's trial changes no reply.
// `fails nothing` makes sure that refusals are compared too.
pub fn notebook_changes_no_reply(
  edit db: State,
  user: User,
  now: Now,
  request: Request,
  trial_id: Str,
  rewritten: Private<Notebook>?,
) -> ProofOnly<Bool> fails nothing {
  claim result

  if db.trials.get(trial_id)?.scientist_id == user.id { return proof_only(true) }
  var unchanged = copy db

  // allow(lost-edit): only the reply matters.
  before = outcome(() => reply_to(edit unchanged, user, now, request))
  if rewritten is some(row) {
    db.notebooks.put(trial_id, row)
  } else {
    db.notebooks.remove(trial_id)
  }

  after = outcome(() => reply_to(edit db, user, now, request))
  proof_only(identical(before, after))
}
