# Notes

README.md has the limits that these rules are subject to.

## Rules that always hold

### Who may see and do what
- A visitor sees only the sign-in form. People join by invitation.
- Everyone who is signed in sees the field, the crops and every trial, and may book trials and
  download the table of them.
- Only its own scientist can book, change, sow, harvest or cancel a trial, or record its flowering.
  That holds even for a manager, and for someone who has left, whose bookings keep their plots and
  their rest.
- Only its own scientist can read or write a trial's notebook, and nobody else's download has it.
- Only a farm manager changes the field or the crops, or notes plots clear. A manager can also
  invite and disable scientists. An admin can do what a manager can, and gives out roles.

### The field
- Two trials of one crop are never booked within pollen distance if their flowering dates overlap,
  or with fewer days between their flowering than the crop's margin, even when scientists book at
  once.
- A plot is never booked for two trials at once, or for a crop before it has rested from that crop.
- A trial is never sown in a plot that another sown trial still holds, or that hasn't had its rest,
  even if that's what happened. Nor is a harvest recorded so late that a trial already sown after it
  would lose its rest.
- No trial is booked or sown for a day on which an overdue crop counts as standing in its plot, or
  during the rest that follows.
- Nothing is booked or sown in a closed plot, and no planned harvest there is put off to today or
  later. A plot can't be closed while an overdue crop counts as standing in it, or until the day
  after the harvest of each trial that has it, which is the recorded, noted or else planned day.
- Every trial is of a listed crop, on plots that exist. So a crop that has trials can't be removed,
  and the field can't shrink past a plot that any trial has used.

### What's recorded
- A sown trial never changes plots or crop, and is never unsown or removed. No screen shows it in
  other plots than its own. A harvested trial stays harvested.
- No sowing, start of flowering or harvest is recorded ahead of its day.
- Recording a late sowing moves the flowering and harvest dates by as many days. Once the flowering
  is recorded, correcting the sowing moves no other date.
- Recorded flowering is never refused for a clash or taken back, and only its own scientist's
  correction moves it. No sowing is recorded after its start, and no harvest before that.

### Risks
- Nothing that a scientist does puts another trial at risk, except recording flowering, a sowing on
  or after the day that was booked, or a harvest on a later day than the trial had. Leaving a
  harvest overdue can too. Every trial that's at risk is flagged.
- A harvested trial is "Possibly crossed", in the table and the download, exactly when it shared a
  day of flowering with a trial of its crop within pollen distance. That's also exactly when its page
  says that it may have been cross-pollinated.
- A scientist is mailed when someone else's change gives their trial a new clash, or a day of
  flowering that it didn't share with that neighbor just before. Once it's harvested, that holds only
  for such a day from another scientist's change, and not from a manager's new figure.

### Unsaved work, the table and its download
- An unsaved plan or change comes back as it was left, or says what couldn't be put back.
- The table's search finds a trial by anything that its row shows, and by no date that it doesn't have.
- The file has each trial that the table's search and filters leave exactly once, from all of its
  pages and in its order, with the table's plots, dates, status and flag.
- No name or note can split a row, shift a column or run as a formula, in a spreadsheet that splits
  at commas.

## Other rules that a user would notice

### Clashes and flags
- Pollen distance is between the nearest edges of two trials' plots, across the paths. A plot at
  exactly that distance is too near, and one shared day of flowering is an overlap.
- Two trials of one crop within pollen distance are a close call if they share no day of flowering,
  but have fewer whole days between their flowering than the crop's margin. There's none if both have
  their flowering recorded, or if either was cleared before it flowered.
- A close call counts as a pollen clash in every rule, but is the lesser one, so a flag or a plot's
  shading shows it only if there's nothing worse. Whatever tells of one calls it a close call, and
  gives the days between and the days needed.
- A trial holds its plots from its sowing day through its harvest day. Rest is counted in whole days
  after that. It's the time between two trials of one crop, so growing another counts as rest.
- A clash is new unless the same two trials already had one of that kind. So a close call that
  becomes an overlap is new. One that narrows isn't, and neither is an overlap that eases to one.
- A late sowing or harvest, or a manager's new figure for a crop or the plots, is saved even if
  trials then clash, unless a rule above forbids it.
- A pollen clash flags both trials, and doesn't stop either from being sown. A clash over a plot
  flags the trials that aren't sown yet.
- The Field and Calendar screens flag no harvested trial, and a form doesn't list one as put at risk.
  A close call gives a harvested trial no flag, and shows only on its own page.

### Mail
- Days passing send no mail, even if they raise a flag, and neither does a held plot that's now only
  unrested. A change to an overdue trial is mailed if it flags another, or if it adds a clash by the
  trial's own dates. So its late harvest, or a manager's note, is mailed to a scientist whose trial it
  had already flagged.
- A mail tells of the trial as it is when the mail goes, and is dropped if it then has no flag. So
  one about an overlap still goes after the harvest, and says that it may have been cross-pollinated.

### Booking, sowing and harvest
- A trial's sowing can't be booked for a day that has passed. One that's already in the ground can
  be entered as sown, and has to fit like any other. It can then hold a booked plot like any sown
  trial, by a late or an overdue harvest.
- A trial that's entered as sown is saved as harvested, for good, if its harvest date has passed. The
  planner says so first, and that a crop that still stands needs a harvest date from today on.
- A sowing is early if it's before the day that was booked, whatever day was recorded before, and is
  then refused if it adds a clash. A trial that was entered as sown is never late or early, and any
  correction of its sowing is refused if it adds one. Trials that were saved before the app told the
  two apart count as booked.
- A sowing's date can be corrected until the harvest is recorded, and a harvest's at any time.
- A sown trial's flowering and harvest dates can be changed if that gives it no new clash, even if
  it widens one that it has. Any trial can be renamed.
- An early harvest ends the flowering too, even if that was recorded, and starts the rest sooner.
- The dialog for a first harvest says that it can't be taken back, and that only its date can be
  corrected. For any harvest, it names the days of flowering that the typed day would lose.
- A date is within ten years of the day on which it's entered, or moved by a sowing.
- "Today" is in the time zone that the manager has set, which begins as UTC.
- There's no limit on what one person books. Canceling a trial deletes its notebook.

### Recording flowering
- A sown trial's flowering can be recorded, and the record corrected, until it's harvested or noted
  clear, even if it was entered as sown. That's optional, but on the days when it should be in flower
  and has no record, "Your trials" prompts its scientist for one.
- The record starts from the sowing day through today, and ends from its start through the planned
  harvest, which may be on a day to come. It has no other limit, not even the ten years.
- The form says whom the record puts at risk. Until an end is typed, it offers one that keeps the
  flowering's length, stopping at the planned harvest.
- The recorded days count as the trial's flowering everywhere, and its sowing and harvest don't move.
  A change to the trial can't then put its planned harvest before their end. Its page marks them as
  recorded, and shows the days that were expected just before the first record.

### Overdue crops
- A sown trial whose harvest is overdue counts as standing through today, with its rest after that,
  for other trials' bookings, sowings and flags, and for the map, the shading and the offered dates.
  But if another trial is recorded as sown after it in any of its plots, its planned harvest stands.
- A refusal or a flag for that reason names it, and says that its harvest isn't recorded. On the
  calendar and the other timelines, its bar runs through today, with the overdue part marked.
- Its plot can be booked for tomorrow, if no rest is due. That booking is flagged on its day if the
  crop still stands.
- A change to the overdue trial itself is judged by its own dates. So an early sowing that leaves the
  crop overdue at once isn't refused for flagging the next trial.
- A plot can have been closed under an overdue crop that didn't then count as standing. The trial
  keeps it until its harvest is recorded, and its dates can still be corrected to days that have
  passed, even ones after the closing.
- While a crop counts as standing, a manager can note, after confirming, that its plots were found
  clear today. The trial then counts as harvested on that day, and its page shows the note, which
  changes nothing that the scientist entered.
- A note can't be changed or taken back. The trial's scientist can still record the true harvest, as
  a correction of the note's day, and that takes the note's place.

### The planner and the maps
- An unsaved plan, change to a trial or layout is kept on the device for that account, even through
  a sign-out, until it's saved or discarded.
- A plan's tick for "It has already been sown" is kept and discarded with it. The box is only shown,
  and the tick only counts, while the sowing is today or earlier.
- Once a sowing, a record of flowering or a harvest fixes a part of an unsaved change, Change goes
  back to what's saved there, lists what was entered, and keeps the rest. Dates that were entered for
  another sowing day are all listed and dropped with it.
- A plot that's closed or taken off the field stays in an unsaved plan until it's left out. If its
  crop is removed, the planner says so.
- In a window of 1280 by 800, the planner's button for booking can be seen without scrolling. On a
  field of six rows, so can the dates that it offers, and the map doesn't move when they appear,
  unless about 25 plots or more are chosen.
- Every map that shows a closed plot has a key for it.

### The search and the download
- A search leaves the rows that have all of its words. A date can be typed as Jun 10, Jun 10, 2027 or
  2027-06-10, and is taken whole, so Jun 1 doesn't find Jun 18. A row's dates are its sowing, its
  harvest, and the first and last days of any flowering, but not the days between.
- The download is a CSV file that's named for today at the farm, such as trials-2027-03-01.csv. Its
  first row has the headings Trial, Crop, Scientist, Plots, Sowing, Flowering starts, Flowering ends,
  Flowering recorded, Harvest, Status, Flag and Notes, even if the table has some hidden.
- Its dates are written as 2027-03-01, and both flowering dates are empty for a trial that didn't
  flower. Flowering recorded is "yes" or "no", and Flag is empty if there's none. Notes is all that's
  saved in one's own notebook, line breaks too, and is empty for other people's trials.
- The file is UTF-8 with a byte order mark, and each row ends in CR LF. A cell that has a comma, a
  quotation mark or a line break is quoted, with its quotation marks doubled. One that begins with
  =, +, -, @, a tab or a carriage return gets an apostrophe in front, even if it's a number.

### Crops, the field and people
- A manager gives each crop a flowering margin of 0 to 60 whole days, which is 0 until it's set.
- No two crops have the same name, whatever its case or spacing. Invisible characters that Unicode
  calls ignorable, such as a soft hyphen or a zero-width space, make no difference either. Others,
  such as U+0001 and U+2800, do.
- The field has up to 26 columns and 40 rows.
- People may share a name, and anyone can change their own.
