// Reads a name such as "C4".
pub fn plot(name: Str) -> Plot {
  Plot { row: name[1..].to_int() else panic("no row"), column: Int(name[0]) - 64 }
}

pub fn plots(names: Str) -> List<Plot> { names.split(' ').list().map(name => plot(name)) }

expect plot_names([Plot { row: 4, column: 3 }, Plot { row: 40, column: 26 }]) == "C4, Z40"
expect Field { columns: 2, rows: 2 }.plots() == plots("A1 B1 A2 B2")

test "distance is between the nearest edges, over the paths and plots between" {
  field = Field { plot_width: 1.0, plot_length: 3.0, path_width: 0.5 }
  expect field.gap(plot("B2"), plot("B2")) == 0.0
  expect field.gap(plot("B2"), plot("C2")) == 0.5
  expect field.gap(plot("D2"), plot("B2")) == 2.0
  expect field.gap(plot("B2"), plot("B4")) == 4.0
}

test "a plot that's exactly as far as pollen travels is within its reach" {
  // These are 3 m apart one way and 4 m the other, so 5 m in all.
  field = Field { plot_width: 1.0, plot_length: 2.0, path_width: 1.0 }
  expect field.is_within(5, plot("A1"), plot("C3"))
  expect not field.is_within(4, plot("A1"), plot("C3"))
}

test "a plot is open if it's on the field and isn't closed" {
  field = Field { columns: 3, rows: 2, closed: plots("B1") }
  expect field.is_open(plot(each("A1", "C2")))
  expect not field.is_open(plot(each("B1", "D1", "A3")))
}
