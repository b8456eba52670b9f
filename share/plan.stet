// A trial as its scientist enters it.
import calls
import json { Json }
import time { Date }
import ./field { Plot }
import ./planting { Planting, Stage }
import ./schedule { Day, Schedule, date_of }

pub type TrialName = Text
  where not it.is_blank() and it.char_count() <= 80, "Enter a name of up to 80 characters."

pub data Plan {
  name: TrialName,
  crop_id: Text,
  plots: List<Plot>,
  sowing: Date,
  flowering_start: Date,
  flowering_end: Date,
  harvest: Date,

  // The planner's tick is here because an unsaved plan only keeps what's in this record. It stays
  // on the device. The server is sent `book`'s `is_sown`, and only while the box is shown.
  is_ticked_sown: Bool = false,
}

pub Plan is Json { skip is_ticked_sown }

pub fn Plan.of(name: TrialName, planting: Planting) -> Plan {
  schedule = planting.schedule
  Plan {
    name,
    crop_id: planting.crop_id,
    plots: planting.plots,
    sowing: date_of(schedule.sowing),
    flowering_start: date_of(schedule.flowering_start),
    flowering_end: date_of(schedule.flowering_end),
    harvest: date_of(schedule.harvest),
  }
}

// The stage of a trial that's entered as already sown, with this day for its harvest.
pub fn stage_if_sown(harvest: Day, today: Day) -> Stage {
  if harvest < today { :harvested(harvest) } else { :sown }
}

// Fails with a message for the first date that's out of order.
pub fn read_schedule(sown: Date, first_flower: Date, last_flower: Date, cut: Date) -> Schedule {
  (sowing, harvest) = (sown.day_number(), cut.day_number())
  (flowering_start, flowering_end) = (first_flower.day_number(), last_flower.day_number())
  if flowering_start < sowing {
    fail calls.invalid("Flowering can't start before sowing.", field: "flowering_start")
  }

  if flowering_end < flowering_start {
    fail calls.invalid("Flowering can't end before it starts.", field: "flowering_end")
  }

  if harvest < flowering_end {
    fail calls.invalid("The harvest can't come before flowering ends.", field: "harvest")
  }

  Schedule { sowing, flowering_start, flowering_end, harvest }
}
