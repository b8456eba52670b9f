// Every trial, in a table to search, filter and sort.
import fields
import icons { Icon }
import time { Date }
import extra/data_table { DataTable }
import ../../share/board { Board, ShownTrial }
import ../../share/crop { Crop }
import ../../share/field { plot_names }
import ../../share/schedule { date_of, day_text, span_text }
import ../../src/trials
import ./frame { Shell }
import ./status { CropLabel, Flag, RiskBadge, Status, StatusBadge, flag_of, status_of }

data TrialRow {
  id: Text,
  name: Text,
  crop: Crop,
  scientist: Text,
  plots: Text,
  sowing: Date,
  flowering_start: Date,
  flowering: Text,
  harvest: Date,
  status: Status,
  flag: Flag?,
}

TrialRow is fields.Fields

fn row_of(board: Board, trial: ShownTrial) -> TrialRow {
  planting = trial.planting
  TrialRow {
    id: trial.id,
    name: trial.name,
    crop: board.crop_of(planting),
    scientist: trial.scientist,
    plots: plot_names(planting.plots),
    sowing: date_of(planting.schedule.sowing),
    flowering_start: date_of(planting.schedule.flowering_start),
    flowering: if planting.flowering().is_empty() {
      "Didn't flower"
    } else {
      span_text(planting.flowering())
    },
    harvest: date_of(planting.last_day()),
    status: status_of(planting, board.today),
    flag: flag_of(board, trial),
  }
}

fn columns() -> List<data_table.Column> {
  statuses =
    Status.all.map(status => data_table.FilterOption { value: status.name, label: status.label })
  [
    data_table.column("name", "Trial", cell_class: "wrap"),
    data_table.column("crop.name", "Crop", filter: true),
    data_table.column("scientist", "Scientist", filter: true),
    data_table.column("plots", "Plots", cell_class: "wrap"),
    data_table.column("sowing", "Sowing"),
    data_table.column("flowering_start", "Flowering"),
    data_table.column("harvest", "Harvest"),
    data_table.column("status", "Status", options: statuses),
  ]
}

view TrialsScreen() at "/trials" in Shell {
  live board = await Server.trials.board()
  live rows = @board.trials.map(trial => row_of(@board, trial))
  live table = data_table.table(@rows, row => row.id, columns(), default_sort: "-sowing")

  <title>"Trials"</title>
  <header>
    <h1>"Trials"</h1>
    <a class="button primary" href="/plan"><Icon name={icons.plus}/>"Plan a trial"</a>
  </header>
  <DataTable table={@table} label="Trials" empty="No trials are booked yet.">
    view cell(row, field) {
      match field {
        "name" => <a class="row-link" href="/trials/{row.id}">{row.name}</a>
        "crop.name" => <CropLabel crop={row.crop}/>
        "sowing" => "{day_text(row.sowing.day_number())}"
        "flowering_start" => "{row.flowering}"
        "harvest" => "{day_text(row.harvest.day_number())}"
        "status" => <span class="badges">
          <StatusBadge status={row.status}/>
          if row.flag is some(flag) { <RiskBadge flag={flag}/> }
        </span>
        else => "{@table.cell_text(row, field)}"
      }
    }
  </DataTable>
}
