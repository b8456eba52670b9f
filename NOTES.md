# Notes

## Open questions
The brief is silent on these. Each says what the app does today.

- **Does a late sowing break "never booked within pollen distance"?** We read that rule as being
  about booking. A late sowing has already happened, so it's recorded even if it makes two trials
  flower together, and both are flagged.
- **What if the manager raises a crop's pollen distance or rest, or corrects the plots' size?** It
  takes effect at once, and the trials that no longer fit are flagged, as after a late sowing.
  Refusing would leave new trials to be booked by a figure that's known to be wrong.
- **Does growing another crop count as rest?** Yes. Rest is the time between two trials of one crop.
- **What if a seed went into a plot that hadn't rested?** That sowing can't be recorded, and nor can
  a harvest so late that a trial already sown after it would lose its rest.
- **Who looks after the trials of a scientist who has left?** Nobody, not even the manager. They
  keep their plots until their dates have passed.

## Rules that always hold

### Who may see and do what
- A visitor sees only the sign-in form. People join by invitation.
- Everyone who is signed in sees the field, the crops and every trial, and may book trials.
- Only its own scientist can change, sow, harvest or cancel a trial. Nobody books in another's name.
- Only its own scientist can read or write a trial's notebook.
- Only a farm manager changes the field or the crops. A manager can also invite and disable
  scientists. An admin can do what a manager can, and gives out roles.

### The field
- Two trials of one crop are never booked within pollen distance if their flowering dates overlap,
  even when scientists book at once.
- A plot is never booked for two trials at once, or for a crop before it has rested from that crop.
- A trial is never sown in a plot that another sown trial still holds, or that hasn't had its rest.
- A sown trial never changes plots or crop, and is never unsown or removed.
- Recording a late sowing moves the flowering and harvest dates by as many days.
- Nothing that a scientist does puts another trial at risk, except recording that a sowing or a
  harvest was late. Every trial that's at risk is flagged.
- Every trial is of a listed crop, on plots that exist.
