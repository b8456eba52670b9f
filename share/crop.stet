// A crop, as the farm manager lists it. A form shows the message that follows each `where`.
import fields
import json { Json }
import unicode

pub type CropName = Text
  where not it.is_blank() and it.char_count() <= 40, "Enter a name of up to 40 characters."

pub type PollenDistance = Int where 0 <= it <= 100_000, "Enter whole meters, from 0 to 100,000."
pub type RestDays = Int where 0 <= it <= 7_300, "Enter whole days, from 0 to 7,300."
pub type MarginDays = Int where 0 <= it <= 60, "Enter whole days, from 0 to 60."

// How the crop is drawn on the map and the calendar.
pub type Color = gold | green | blue | violet | orange | teal | pink | brown

pub data Crop {
  name: CropName,
  pollen_distance: PollenDistance,
  rest_days: RestDays,
  color: Color,
  flowering_margin: MarginDays = 0,  // The whole days that neighbors keep between their flowering.
}

// Everyone may see all of a crop, and a manager sets all of it.
pub Crop is Json, fields.Fields

// Two names have the same key if they differ only in case, spacing or characters that can't be
// seen.
pub fn name_key(name: Str) -> Text {
  var visible = ""
  for char in name.chars {
    if not unicode.is_default_ignorable(char) { visible.push_char(char) }
  }

  unicode.name_key(unicode.words(visible).join(" "))
}
