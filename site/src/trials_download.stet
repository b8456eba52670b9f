// Saving rows of the table of trials as a file for a spreadsheet.
import ../../share/schedule { Day, date_of }
import ../../share/spreadsheet
import ../../src/notebook { Notes }
import ./trial_rows { TrialRow }

pub fn download(rows: List<TrialRow>, today: Day) {
  notes = await notes_on(rows)
  name = "trials-{date_of(today)}.csv"
  Files.download(Files.from_bytes(name, "text/csv", file_text(rows, notes)))
}

const headings: List<Text> = [
  "Trial", "Crop", "Scientist", "Plots", "Sowing", "Flowering starts", "Flowering ends",
  "Flowering recorded", "Harvest", "Status", "Flag", "Notes",
]

fn cells_of(row: TrialRow, notes: Str) -> List<Text> {
  claim result.size == headings.size

  [
    row.name,
    row.crop.name,
    row.scientist,
    row.plots,
    "{row.sowing}",
    if row.flowering.did_flower { "{row.flowering.start}" } else { "" },
    if row.flowering.did_flower { "{row.flowering.end}" } else { "" },
    if row.flowering.is_recorded { "yes" } else { "no" },
    "{row.harvest}",
    row.status.label,
    row.flag?.label else "",
    notes,
  ]
}

// `notes` has only the reader's own notebooks, by trial id.
fn file_text(rows: [TrialRow], notes: Map<Text, Notes>) -> Text {
  claim spreadsheet.holds(
    result,
    [headings] + rows.map(row => cells_of(row, notes.get(row.id) else "")),
  )

  spreadsheet.file_text([headings] + rows.map(row => cells_of(row, notes.get(row.id) else "")))
}

// A notebook can be 80 KB, so thousands of them wouldn't fit in one reply.
const notebooks_per_call = 200

fn notes_on(rows: List<TrialRow>) -> Map<Text, Notes> {
  var notes = Map<Text, Notes>()
  for ids in rows.map(row => row.id).chunks(notebooks_per_call) {
    for (id, text) in await Server.notebook.my_notes(Set.of(ids)) { notes[id] = text }
  }

  notes
}
