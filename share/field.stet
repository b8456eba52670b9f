// The field, which is a grid of plots of one size with paths between them.
import json { Json }

// Columns are lettered from the west, and rows are numbered from the north.
pub type Column = Int where 1 <= it <= 26, "Enter a number from 1 to 26."
pub type Row = Int where 1 <= it <= 40, "Enter a number from 1 to 40."

pub type Meters = Decimal(1)
pub type PlotSide = Meters where 1 <= it.units <= 10_000, "Enter from 0.1 to 1,000 meters."
pub type PathWidth = Meters where 0 <= it.units <= 10_000, "Enter from 0 to 1,000 meters."

pub data Plot { row: Row, column: Column }

pub Plot is Json, Ordered

// Such as "C4".
pub fn Plot.name(self) -> Text { "{column_letter(@column)}{@row}" }

pub fn column_letter(column: Column) -> Text { "{Char(u8(64 + column))}" }

pub fn plot_names(plots: [Plot]) -> Text { plots.map(plot => plot.name()).join(", ") }

pub data Field {
  columns: Column = 10,
  rows: Row = 6,
  plot_width: PlotSide = 10.0,   // from west to east
  plot_length: PlotSide = 10.0,  // from north to south
  path_width: PathWidth = 2.0,
  closed: List<Plot> = [],  // Plots that can't be booked, as where there's a pond or a shed.
  time_zone: Text = "UTC",  // This decides when the farm's day begins.
}

// Everyone may see all of the field, and a manager sets all of it.
pub Field is Json

pub fn Field.has(self, plot: Plot) -> Bool { plot.column <= @columns and plot.row <= @rows }

pub fn Field.is_open(self, plot: Plot) -> Bool {
  claim result
    == (plot.column <= @columns and plot.row <= @rows and every it in @closed { it != plot })

  @has(plot) and not @closed.has(plot)
}

// Every plot, a row at a time.
pub fn Field.plots(self) -> List<Plot> {
  var plots = List<Plot>()
  for row in 1..=@rows {
    for column in 1..=@columns { plots.push(Plot { row, column }) }
  }

  plots
}

// Whether pollen that travels `meters` can get from some part of one plot to some part of the
// other.
pub fn Field.is_within(self, meters: Int, a: Plot, b: Plot) -> Bool {
  require 0 <= meters <= 100_000

  @squared_gap(a, b) <= (meters * 10) * (meters * 10)
}

// How many rows and columns away a plot can be, and still be within some distance.
pub data Reach { rows: Int, columns: Int }

pub fn Field.reach(self, meters: Int) -> Reach {
  Reach {
    rows: steps_within(meters, @plot_length, @path_width),
    columns: steps_within(meters, @plot_width, @path_width),
  }
}

fn steps_within(meters: Int, side: PlotSide, path: PathWidth) -> Int {
  (meters * 10 + side.units) / (side.units + path.units)
}

// The distance between the nearest edges of two plots, in meters.
pub fn Field.gap(self, a: Plot, b: Plot) -> F64 { F64(@squared_gap(a, b)).sqrt() / 10.0 }

// This is in tenths of a meter, squared, so that no rounding decides whether a plot is in reach.
fn Field.squared_gap(self, a: Plot, b: Plot) -> Int {
  across = ground_between(a.column, b.column, @plot_width, @path_width)
  down = ground_between(a.row, b.row, @plot_length, @path_width)
  across * across + down * down
}

// The paths and plots that lie between two rows or two columns, in tenths of a meter.
fn ground_between(a: Row, b: Row, side: PlotSide, path: PathWidth) -> Int {
  steps = (a - b).abs()
  if steps == 0 { 0 } else { steps * path.units + (steps - 1) * side.units }
}

// Whether a point, in tenths of a meter from the field's north-west corner, is in a plot.
spec fn Field.covers(self, plot: Plot, east: Int, south: Int) -> Bool {
  west_edge = (plot.column - 1) * (@plot_width.units + @path_width.units)
  north_edge = (plot.row - 1) * (@plot_length.units + @path_width.units)
  west_edge <= east <= west_edge + @plot_width.units
    and north_edge <= south <= north_edge + @plot_length.units
}

// If two plots count as apart, no plant in one is within reach of any plant in the other.
pub proof fn apart_plots_have_no_near_plants(
  field: Field,
  meters: Int,
  a: Plot,
  b: Plot,
  plant: (Int, Int),
  other: (Int, Int),
) {
  require 0 <= meters <= 100_000 and not field.is_within(meters, a, b)
  require field.covers(a, plant.0, plant.1) and field.covers(b, other.0, other.1)
  claim (plant.0 - other.0) * (plant.0 - other.0) + (plant.1 - other.1) * (plant.1 - other.1)
    > (meters * 10) * (meters * 10)

  ground_is_least(a.column, b.column, field.plot_width, field.path_width, plant.0, other.0)
  ground_is_least(a.row, b.row, field.plot_length, field.path_width, plant.1, other.1)
}

// The same along one side of the field, for places `x` and `y` in the rows or columns `a` and `b`.
proof fn ground_is_least(a: Row, b: Row, side: PlotSide, path: PathWidth, x: Int, y: Int) {
  require 0 <= x - (a - 1) * (side.units + path.units) <= side.units
  require 0 <= y - (b - 1) * (side.units + path.units) <= side.units

  spec ground = ground_between(a, b, side, path)
  claim ground * ground <= (x - y) * (x - y)

  prove 0 <= ground and (ground <= x - y or ground <= y - x)
}

// No plot that pollen gets to is more rows or columns away than its reach.
pub proof fn reach_is_enough(field: Field, meters: Int, a: Plot, b: Plot) {
  require 0 <= meters <= 100_000 and field.is_within(meters, a, b)
  claim (a.row - b.row).abs() <= field.reach(meters).rows
  claim (a.column - b.column).abs() <= field.reach(meters).columns

  steps_are_enough(a.row, b.row, field.plot_length, field.path_width, meters)
  steps_are_enough(a.column, b.column, field.plot_width, field.path_width, meters)
}

proof fn steps_are_enough(a: Row, b: Row, side: PlotSide, path: PathWidth, meters: Int) {
  spec ground = ground_between(a, b, side, path)

  require 0 <= meters <= 100_000 and ground * ground <= (meters * 10) * (meters * 10)

  claim (a - b).abs() <= steps_within(meters, side, path)

  prove ground <= meters * 10
  prove (a - b).abs() * (side.units + path.units) <= meters * 10 + side.units
}
