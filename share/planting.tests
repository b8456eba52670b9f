import ./field { plots }
import ./schedule { dates, day }

pub const maize = Crop { name: "Maize", pollen_distance: 25, rest_days: 365, color: :gold }
pub const wheat = Crop { name: "Wheat", pollen_distance: 3, rest_days: 30, color: :brown }

pub const summer = "04-01 06-10 06-24 09-01"

pub fn planted(crop_id: Str, names: Str, days: Str = summer, stage: Stage = :booked) -> Planting {
  Planting { crop_id, plots: plots(names), schedule: dates(days), stage }
}

// The field has plots of 10 m and paths of 2 m, so C1 is 14 m from A1, and D1 is 26 m.
fn clashes_of(a: Planting, b: Planting, margin: Int = 0) -> List<Clash> {
  crop = Crop { ..maize, flowering_margin: margin }
  found = Clash.all.filter(clash => clashes(clash, Field {}, crop, a, b))
  expect found == Clash.all.filter(clash => clashes(clash, Field {}, crop, b, a))
  found
}

test "one crop is kept apart by distance" {
  expect clashes_of(planted("maize", "A1"), planted("maize", "C1")) == [:pollen]
  expect clashes_of(planted("maize", "A1"), planted("maize", "D1")) == []
  expect clashes_of(planted("maize", "A1 J6"), planted("maize", "D1 H5")) == [:pollen]
  expect clashes_of(planted("maize", "A1"), planted("wheat", "B1")) == []
}

test "or by flowering time, where one shared day is too many" {
  first = planted("maize", "A1")
  expect clashes_of(first, planted("maize", "B1", "04-15 06-24 07-08 09-15")) == [:pollen]
  expect clashes_of(first, planted("maize", "B1", "04-16 06-25 07-09 09-16")) == []
}

test "a plot is free for another crop on the day after its harvest" {
  first = planted("maize", "A1")
  expect clashes_of(first, planted("wheat", "A1", "09-01 10-01 10-02 11-01")) == [:occupied]
  expect clashes_of(first, planted("wheat", "A1", "09-02 10-01 10-02 11-01")) == []
}

test "a plot has every day of its rest before the same crop" {
  first = planted("maize", "A1")
  later = "2028-10-01 2028-10-02 2028-11-01"

  // 2028 is a leap year, so the 365th day of rest is August 31.
  expect clashes_of(first, planted("maize", "A1", "2028-08-31 {later}")) == [:unrested]
  expect clashes_of(first, planted("maize", "A1", "2028-09-01 {later}")) == []
}

test "a crop that's cleared before it flowers sheds no pollen" {
  neighbor = planted("maize", "B1", "04-01 06-01 06-30 09-01")
  expect clashes_of(planted("maize", "A1", stage: :harvested(day("06-09"))), neighbor) == []
  expect clashes_of(planted("maize", "A1", stage: :harvested(day("06-10"))), neighbor) == [:pollen]
}

test "neighbors with fewer whole days between their flowering than the margin are a close call" {
  first = planted("maize", "A1")
  expect clashes_of(first, planted("maize", "B1", "04-01 06-24 07-08 09-15"), margin: 7)
    == [:pollen]
  next_day = planted("maize", "B1", "04-01 06-25 07-08 09-15")
  expect clashes_of(first, next_day, margin: 1) == [:close_call]

  six_between = "04-01 07-01 07-08 09-15"
  expect clashes_of(first, planted("maize", "C1", six_between), margin: 7) == [:close_call]
  expect clashes_of(first, planted("maize", "C1", six_between), margin: 6) == []
  expect clashes_of(first, planted("maize", "D1", six_between), margin: 7) == []
  expect clashes_of(first, planted("wheat", "B1", six_between), margin: 7) == []
}

test "the margin runs from a harvest that cut the flowering short, unless it never began" {
  neighbor = planted("maize", "B1", "04-01 06-14 06-30 09-01")
  cut = planted("maize", "A1", stage: :harvested(day("06-10")))
  expect clashes_of(cut, neighbor, margin: 3) == []
  expect clashes_of(cut, neighbor, margin: 4) == [:close_call]
  expect clashes_of(planted("maize", "A1", stage: :harvested(day("06-09"))), neighbor, margin: 60)
    == []
}

test "there's no close call once both have their flowering recorded, though they may still overlap" {
  (first, second) = (planted("maize", "A1", stage: :sown), planted("maize", "B1", stage: :sown))
  seen = second.in_flower_on(day("06-25"), day("06-30")) else never
  expect clashes_of(first, seen, margin: 7) == [:close_call]
  expect clashes_of(first.in_flower_on(day("06-10"), day("06-24")) else never, seen, margin: 7)
    == []
  expect clashes_of(first.in_flower_on(day("06-10"), day("06-25")) else never, seen, margin: 7)
    == [:pollen]
}
