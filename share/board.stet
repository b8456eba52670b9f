// The whole farm, as one person is shown it. Every screen draws from this.
import ./crop { Crop }
import ./field { Field, Plot, plot_names }
import ./overdue { standing_crops }
import ./planting { Clash, Planting, clashes }
import ./schedule { Day, day_text, span_text }

pub data ShownTrial {
  key id: Text,
  name: Text,
  scientist: Text,
  is_mine: Bool,
  planting: Planting,
  is_found_clear: Bool = false,  // Whether its harvest day is from a manager's note.
  planned_sowing: Day?,          // None if it was entered as already sown.
  // If it's overdue and counts as standing, its planting through today.
  standing: Planting? = none,
}

// Its planting, through today if it's overdue and counts as standing. The other trials, the map and
// the planner go by this.
pub fn ShownTrial.counted(self) -> read Planting {
  claim result == (@standing else @planting)

  if @standing is some(standing) { standing } else { @planting }
}

// `crops` is by id, and `trials` is in the order of their sowing.
pub data Board { today: Day, field: Field, crops: Map<Text, Crop>, trials: List<ShownTrial> }

pub fn Board.crop_of(self, planting: Planting) -> Crop {
  @crops.get(planting.crop_id) else panic("a crop that has trials is never removed")
}

pub fn Board.trial(self, id: Str) -> ShownTrial? { @trials.first_where(trial => trial.id == id) }

pub data Risk { clash: Clash, other: ShownTrial }

// What threatens a trial. Flags are worked out afresh and never saved, so they can't go stale.
pub fn Board.risks(self, trial: ShownTrial) -> List<Risk> { @risks_to(trial.id, trial.planting) }

// What would threaten the trial `id` if it had this planting.
pub fn Board.risks_to(self, id: Str, planting: Planting) -> List<Risk> {
  claim @are_all_risks(id, planting, result)

  crop = @crop_of(planting)
  var risks = List<Risk>()
  for at, other in @trials {
    invariant every risk in risks {
      @trials.has(risk.other) and @is_risk(id, planting, risk.clash, risk.other)
    }

    invariant every seen in @trials[..at] {
      every clash: Clash {
        if @is_risk(id, planting, clash, seen) { risks.has(Risk { clash, other: seen }) }
      }
    }

    if other.id == id { continue }
    found = threats(@field, crop, planting, other.counted())
    spec earlier = risks
    for clash in found { risks.push(Risk { clash, other }) }
    prove risks == earlier + found.map(clash => Risk { clash, other })
  }

  risks
}

// Whether a trial has a risk, even just a close call, and isn't harvested. flags.stet says which
// flag that gives it, and which a harvested trial can have.
pub fn Board.is_at_risk(self, trial: ShownTrial) -> Bool {
  claim result
    == (trial.planting.stage is :booked | :sown and any other in @trials {
      any clash: Clash { @is_risk(trial.id, trial.planting, clash, other) }
    })

  trial.planting.stage is not :harvested(_) and not @risks(trial).is_empty()
}

// The board as it would be if the trial `id` had this planting.
pub fn Board.with_planting(self, id: Str, planting: Planting) -> Board {
  trials =
    @trials.map(trial => if trial.id == id { ShownTrial { ..trial, planting } } else { trial })
  Board { ..self, trials }.with_standing_crops()
}

// Works out afresh which trials count as standing.
pub fn Board.with_standing_crops(self) -> Board {
  standing = standing_crops(Map.of(@trials, it => (it.id, it.planting)), @today)
  Board { ..self, trials: @trials.map(it => ShownTrial { ..it, standing: standing.get(it.id) }) }
}

pub fn Board.with_crop(self, id: Str, crop: Crop) -> Board {
  var changed = copy self
  changed.crops[id] = crop
  changed
}

// The ways in which `other` puts a planting at risk. A clash over a plot is a risk only to a
// planting that isn't sown yet, since that's the one that has to move or wait.
pub fn threats(field: Field, crop: Crop, ours: Planting, other: Planting) -> List<Clash> {
  claim result.has(:pollen) == clashes(:pollen, field, crop, ours, other)
  claim result.has(:close_call) == clashes(:close_call, field, crop, ours, other)
  claim result.has(:occupied)
    == (ours.stage is :booked and clashes(:occupied, field, crop, ours, other))
  claim (result.has(:occupied) or result.has(:unrested))
    == (ours.stage is :booked
      and (clashes(:occupied, field, crop, ours, other)
        or clashes(:unrested, field, crop, ours, other)))

  var found = List<Clash>()
  if not ours.is_sown() {
    if clashes(:occupied, field, crop, ours, other) {
      found.push(:occupied)
    } else if clashes(:unrested, field, crop, ours, other) {
      found.push(:unrested)
    }
  }

  // This runs for every pair of trials, and one test rules out both of these for most of them.
  if ours.days_between_flowering(other) is some(days) and days < crop.flowering_margin {
    if clashes(:pollen, field, crop, ours, other) { found.push(:pollen) }
    if clashes(:close_call, field, crop, ours, other) { found.push(:close_call) }
  }

  found
}

// Such as “Early hybrids” (Ann).
pub fn ShownTrial.title(self) -> Text { "“{@name}” ({@scientist})" }

// Says in a sentence or two how a planting clashes with another trial.
pub fn Board.explain(self, clash: Clash, ours: Planting, other: ShownTrial) -> Text {
  (crop, theirs) = (@crop_of(ours), other.counted())
  shared = plot_names(ours.plots.filter(plot => theirs.plots.has(plot)))
  is_after = theirs.schedule.sowing < ours.schedule.sowing
  overdue = "{other.title()} is overdue and its harvest isn't recorded"
  reach = "{crop.name} pollen travels {crop.pollen_distance.with_commas()} m."
  match clash {
    :occupied if other.standing is not none => "{overdue}, so it still holds {shared}."
    :occupied => "{other.title()} holds {shared} from {span_text(theirs.in_ground())}."
    :unrested if is_after => {
      rest = "{shared} must rest from {crop.name} through {day_text(theirs.with_rest(crop).last)}"
      if other.standing is none {
        "After {other.title()}, {rest}."
      } else {
        "{overdue}, so {rest} at least."
      }
    }
    :unrested => {
      (rest, sowing) = (crop.rest_days.with_noun("day", "days"), day_text(theirs.schedule.sowing))
      "{shared} must rest for {rest} before {other.title()} is sown on {sowing}."
    }
    :pollen => {
      both = span_text(ours.flowering_with(theirs))
      "{other.title()} is {@gap_text(ours.plots, theirs.plots)} away, and also flowers from {both}. "
        + reach
    }
    :close_call =>
      "{other.title()} is {@gap_text(ours.plots, theirs.plots)} away, and a close call, with "
        + "{@margin_text(ours, theirs)}. {reach}"
  }
}

// For a close call, such as "6 days between their flowering and 7 needed".
pub fn Board.margin_text(self, ours: Planting, theirs: Planting) -> Text {
  days = ours.days_between_flowering(theirs) else panic("both sides of a close call flower")
  needed = @crop_of(ours).flowering_margin
  "{days.with_noun("day", "days")} between their flowering and {needed} needed"
}

// The distance between the nearest plots of two trials.
fn Board.gap_text(self, ours: [Plot], theirs: [Plot]) -> Text {
  gaps = ours.flat_map(plot => theirs.map(other => @field.gap(plot, other)))
  "{(gaps.min() else 0.0).to_fixed(1).replace(".0", "")} m"
}

// ## What it means to be at risk
// These are worded from NOTES.md, without the functions that work out the flags.

// Whether `other` is a risk to the trial `id`, whoever their scientists are. Two trials that need a
// plot at once are only reported for that, and not for the rest that it would lack too.
pub spec fn Board.is_risk(self, id: Str, ours: Planting, clash: Clash, other: ShownTrial) -> Bool {
  crop = @crop_of(ours)
  other.id != id and clashes(clash, @field, crop, ours, other.counted()) and match clash {
    :pollen | :close_call => true
    :occupied => ours.stage is :booked
    :unrested =>
      ours.stage is :booked and not clashes(:occupied, @field, crop, ours, other.counted())
  }
}

spec fn Board.are_all_risks(self, id: Str, ours: Planting, risks: [Risk]) -> Bool {
  (every risk in risks {
    @trials.has(risk.other) and @is_risk(id, ours, risk.clash, risk.other)
  })
    and every other in @trials {
      every clash: Clash {
        if @is_risk(id, ours, clash, other) { risks.has(Risk { clash, other }) }
      }
    }
}
