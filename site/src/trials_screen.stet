// Every trial, in a table to search, filter, sort and download.
import icons { Icon }
import extra/data_table { DataTable, Query }
import ../../share/schedule { day_text }
import ../../src/trials
import ./frame { Shell }
import ./status { CropLabel, RiskBadge, Status, StatusBadge }
import ./trial_rows { rows_of }
import ./trials_download { download }
import ./trials_search { dates_in }

fn columns() -> List<data_table.Column> {
  statuses =
    Status.all.map(status => data_table.FilterOption { value: status.name, label: status.label })
  [
    // The table only searches what belongs to a column, and this is the one that can't be hidden.
    data_table.column("name", "Trial", cell_class: "wrap", also_shows: ["search_text"]),
    data_table.column("crop.name", "Crop", filter: true),
    data_table.column("scientist", "Scientist", filter: true),
    data_table.column("plots", "Plots", cell_class: "wrap"),
    data_table.column("sowing", "Sowing"),
    // A trial that didn't flower is ordered by this date, but mustn't be found by it.
    data_table.column("flowering.start", "Flowering", searchable: false),
    data_table.column("harvest", "Harvest"),
    data_table.column("status", "Status", options: statuses),
  ]
}

view TrialsScreen() at "/trials" in Shell {
  live board = await Server.trials.board()
  live rows = rows_of(@board)
  var query = Query {}
  live dates = dates_in(@query.search)
  live dated = @rows.filter(row => @dates.all(date => date.is_in_row(row)))
  live table = data_table.table(
    @dated,
    row => row.id,
    columns(),
    @query,
    default_sort: "-sowing",
    on.query: @query = value,
  )

  <title>"Trials"</title>
  <header>
    <h1>"Trials"</h1>
    <a class="button primary" href="/plan"><Icon name={icons.plus}/>"Plan a trial"</a>
  </header>
  <DataTable table={@table} label="Trials" empty="No trials are booked yet.">
    view buttons() {
      <button type="button" on.click={await download(@table.matching_rows(), @board.today)}>
        <Icon name={icons.download}/>"Download"
      </button>
    }

    view cell(row, field) {
      match field {
        "name" => <a class="row-link" href="/trials/{row.id}">{row.name}</a>
        "crop.name" => <CropLabel crop={row.crop}/>
        "sowing" => "{day_text(row.sowing.day_number())}"
        "flowering.start" => "{row.flowering.text()}"
        "harvest" => "{day_text(row.harvest.day_number())}"
        "status" => <span class="badges">
          <StatusBadge status={row.status}/>
          if row.flag is some(flag) { <RiskBadge flag={flag}/> }
        </span>
        else => "{@table.cell_text(row, field)}"
      }
    }
  </DataTable>
}
