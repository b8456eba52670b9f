// Every trial, in a table to search, filter, sort and download.
import fields
import icons { Icon }
import time { Date }
import extra/data_table { DataTable, Query }
import ../../share/board { Board, ShownTrial }
import ../../share/crop { Crop }
import ../../share/crossing
import ../../share/field { plot_names }
import ../../share/flags { Flag, all_flags }
import ../../share/schedule { date_of, day_text, span_text }
import ../../share/spreadsheet
import ../../src/notebook { Notes }
import ../../src/trials
import ./date_search { NamedDate, dates_in }
import ./frame { Shell }
import ./status { CropLabel, RiskBadge, Status, StatusBadge, status_of }

data TrialRow {
  id: Text,
  name: Text,
  crop: Crop,
  scientist: Text,
  plots: Text,
  sowing: Date,
  flowering_start: Date,  // This orders the column, even if it didn't flower.
  flowering_end: Date?,   // None if it didn't flower.
  flowering: Text,
  is_flowering_recorded: Bool,
  harvest: Date,
  status: Status,
  flag: Flag?,
  searched: Text = "",  // Its flowering, its flag and its dates, for the search.
}

TrialRow is fields.Fields

fn rows_of(board: Board) -> List<TrialRow> {
  claim result.size == board.trials.size
  claim every i in 0..result.size {
    (result[i].flag == :possibly_crossed)
      == crossing.possibly_crossed(board).has(board.trials[i].id)
  }

  flags = all_flags(board)
  List.filled_by(flags.size, i => row_of(board, board.trials[i], flags[i]))
}

fn row_of(board: Board, trial: ShownTrial, flag: Flag?) -> TrialRow {
  (planting, flowering) = (trial.planting, trial.planting.flowering())
  var row = TrialRow {
    id: trial.id,
    name: trial.name,
    crop: board.crop_of(planting),
    scientist: trial.scientist,
    plots: plot_names(planting.plots),
    sowing: date_of(planting.schedule.sowing),
    flowering_start: date_of(planting.schedule.flowering_start),
    flowering_end: if flowering.is_empty() { none } else { date_of(flowering.last) },
    flowering: if flowering.is_empty() { "Didn't flower" } else { span_text(flowering) },
    is_flowering_recorded: planting.has_recorded_flowering(),
    harvest: date_of(planting.last_day()),
    status: status_of(planting, board.today),
    flag,
  }

  dates = row.dates().map(date => "{day_text(date.day_number())} {date}")
  row.searched = "{row.flowering} {flag?.label else ""} {dates.join(" ")}"
  row
}

fn TrialRow.dates(self) -> List<Date> {
  if @flowering_end is some(end) {
    [@sowing, @flowering_start, end, @harvest]
  } else {
    [@sowing, @harvest]
  }
}

fn TrialRow.has(self, named: NamedDate) -> Bool {
  @dates().any(date => named.is_day(date)) or named.is_in("{@name} {@crop.name} {@scientist}")
}

fn columns() -> List<data_table.Column> {
  statuses =
    Status.all.map(status => data_table.FilterOption { value: status.name, label: status.label })
  [
    data_table.column("name", "Trial", cell_class: "wrap", also_shows: ["searched"]),
    data_table.column("crop.name", "Crop", filter: true),
    data_table.column("scientist", "Scientist", filter: true),
    data_table.column("plots", "Plots", cell_class: "wrap"),
    data_table.column("sowing", "Sowing"),
    data_table.column("flowering_start", "Flowering", searchable: false),
    data_table.column("harvest", "Harvest"),
    data_table.column("status", "Status", options: statuses),
  ]
}

const headings: List<Text> = [
  "Trial", "Crop", "Scientist", "Plots", "Sowing", "Flowering starts", "Flowering ends",
  "Flowering recorded", "Harvest", "Status", "Flag", "Notes",
]

fn cells_of(row: TrialRow, notes: Str) -> List<Text> {
  claim result.size == headings.size

  [
    row.name,
    row.crop.name,
    row.scientist,
    row.plots,
    "{row.sowing}",
    if row.flowering_end is none { "" } else { "{row.flowering_start}" },
    if row.flowering_end is some(end) { "{end}" } else { "" },
    if row.is_flowering_recorded { "yes" } else { "no" },
    "{row.harvest}",
    row.status.label,
    row.flag?.label else "",
    notes,
  ]
}

// `notes` has only the reader's own notebooks, by trial id.
fn file_text(rows: [TrialRow], notes: Map<Text, Notes>) -> Text {
  claim spreadsheet.holds(
    result,
    [headings] + rows.map(row => cells_of(row, notes.get(row.id) else "")),
  )

  spreadsheet.file_text([headings] + rows.map(row => cells_of(row, notes.get(row.id) else "")))
}

// A notebook can be 80 KB, so thousands of them wouldn't fit in one reply.
const notebooks_per_call = 200

fn notes_on(rows: List<TrialRow>) -> Map<Text, Notes> {
  var notes = Map<Text, Notes>()
  for ids in rows.map(row => row.id).chunks(notebooks_per_call) {
    for (id, text) in await Server.notebook.my_notes(Set.of(ids)) { notes[id] = text }
  }

  notes
}

view TrialsScreen() at "/trials" in Shell {
  live board = await Server.trials.board()
  live rows = rows_of(@board)
  var query = Query {}
  live dates = dates_in(@query.search)
  live dated = @rows.filter(row => @dates.all(date => row.has(date)))
  live table = data_table.table(
    @dated,
    row => row.id,
    columns(),
    @query,
    default_sort: "-sowing",
    on.query: @query = value,
  )

  fn download() {
    (name, matching) = ("trials-{date_of(@board.today)}.csv", @table.matching_rows())
    notes = await notes_on(matching)
    Files.download(Files.from_bytes(name, "text/csv", file_text(matching, notes)))
  }

  <title>"Trials"</title>
  <header>
    <h1>"Trials"</h1>
    <a class="button primary" href="/plan"><Icon name={icons.plus}/>"Plan a trial"</a>
  </header>
  <DataTable table={@table} label="Trials" empty="No trials are booked yet.">
    view buttons() {
      <button type="button" on.click={await download()}>
        <Icon name={icons.download}/>"Download"
      </button>
    }

    view cell(row, field) {
      match field {
        "name" => <a class="row-link" href="/trials/{row.id}">{row.name}</a>
        "crop.name" => <CropLabel crop={row.crop}/>
        "sowing" => "{day_text(row.sowing.day_number())}"
        "flowering_start" => "{row.flowering}"
        "harvest" => "{day_text(row.harvest.day_number())}"
        "status" => <span class="badges">
          <StatusBadge status={row.status}/>
          if row.flag is some(flag) { <RiskBadge flag={flag}/> }
        </span>
        else => "{@table.cell_text(row, field)}"
      }
    }
  </DataTable>
}
