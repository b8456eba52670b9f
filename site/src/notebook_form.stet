// The notes on a trial, which only its scientist sees.
import editing { Draft }
import widgets/toasts
import ../../src/notebook { Notes }

pub view NotebookCard(trial_id: Text) {
  live notes = Server.notebook.notes(trial_id)

  if @notes is some(saved) {
    <NotebookForm key={trial_id} trial_id={trial_id} saved={saved}/>
  }
}

view NotebookForm(trial_id: Text, saved: Notes) {
  var draft = Draft.of(saved)

  <form
    class="card"
    edits={edit @draft}
    key={trial_id}
    on.submit={
      await Server.notebook.save(trial_id, form)
      toasts.show("Your notes are saved.", kind: :success)
    }
  >
    <label>
      "Notebook"
      <textarea aria-label="Notebook" rows="5" value={edit @draft}></textarea>
      <small>"Only you can read this."</small>
    </label>
    <button>"Save notes"</button>
  </form>
}
