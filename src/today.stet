// The farm's calendar.
import time
import tzdata
import ../share/field { Field }
import ../share/schedule { Day }

// The date at the farm, which may not be the date in UTC or on someone's device.
pub fn today_at(field: Field, now: Moment) -> Day {
  (tzdata.load(field.time_zone)?.to_local(now).date else time.date(now)).day_number()
}
