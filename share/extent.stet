// A box around some flowering, in time and on the field. Comparing two boxes rules out most pairs
// of trials, without a look at their plots.
import ./crop { Crop }
import ./field { Field, Reach, reach_is_enough }
import ./planting { Planting, clashes }
import ./schedule { Span }

pub data Extent { days: Span, rows: Span, columns: Span }

pub fn Extent.of(planting: Planting) -> Extent {
  Extent {
    days: planting.flowering(),
    rows: span_of(planting.plots.map(plot => Int(plot.row))),
    columns: span_of(planting.plots.map(plot => Int(plot.column))),
  }
}

pub fn Extent.around(parts: [Extent]) -> Extent {
  Extent {
    days: span_around(parts.map(it => it.days)),
    rows: span_around(parts.map(it => it.rows)),
    columns: span_around(parts.map(it => it.columns)),
  }
}

fn span_around(spans: [Span]) -> Span {
  claim every it in spans { result.first <= it.first and it.last <= result.last }

  Span {
    first: span_of(spans.map(it => it.first)).first,
    last: span_of(spans.map(it => it.last)).last,
  }
}

// From the least of the numbers to the greatest. It's empty if there are none.
fn span_of(numbers: [Int]) -> Span {
  claim every number in numbers { result.has(number) }

  Span { first: numbers.min() else 1, last: numbers.max() else 0 }
}

pub fn Extent.could_meet(self, other: Extent, reach: Reach) -> Bool {
  are_near(@days, other.days, 0)
    and are_near(@rows, other.rows, reach.rows)
    and are_near(@columns, other.columns, reach.columns)
}

fn are_near(a: Span, b: Span, gap: Int) -> Bool {
  a.first - b.last <= gap and b.first - a.last <= gap
}

// Comparing extents first rules out no pair that could cross-pollinate.
pub proof fn pollen_needs_extents_to_meet(
  field: Field,
  crop: Crop,
  ours: Planting,
  theirs: Planting,
) {
  spec meters = crop.pollen_distance
  spec reach = field.reach(meters)
  claim if clashes(:pollen, field, crop, ours, theirs) {
    Extent.of(ours).could_meet(Extent.of(theirs), reach)
  }

  prove every a in ours.plots {
    every b in theirs.plots {
      if field.is_within(meters, a, b) {
        (a.row - b.row).abs() <= reach.rows and (a.column - b.column).abs() <= reach.columns
      }
    }
  } by {
    if field.is_within(meters, a, b) { reach_is_enough(field, meters, a, b) }
  }
}
