# Field Plots

A research farm's plot planner. It keeps trials that could cross-pollinate apart, in distance or in
flowering time, and sees that each plot gets its rest.

- **A manager** lays out the field, lists the crops and invites the scientists.
- **A scientist** enters a crop and its dates, and the map shades the plots that would work. For a
  plot that wouldn't, it says why and offers the nearest dates that would.
- **Recording a late sowing** moves the trial's dates, flags the trials that are now at risk, and
  mails their scientists.
- **Recording flowering** as it's seen replaces the expected days, whatever they clash with, and
  flags and mails in the same way.
- **A crop's margin** is the days that neighbors keep between their flowering. Fewer is a close
  call, which counts as the lesser pollen clash.
- **A crop whose harvest is overdue** counts as standing, and keeps its plots, until its scientist
  records the harvest or a manager notes on the trial's page that its plots were found clear.
- **A harvested trial** that shared a day of flowering with a neighbor is "Possibly crossed" in the
  table and the download. Its scientist is mailed when another's change gives it such a day.
- **Everyone** sees the field on any day from 180 days back to 540 ahead, a calendar of flowering and
  a table of trials to search. Each trial also has a notebook for its scientist alone.
- **Download,** on the table of trials, saves those that its search and filters leave as a CSV file
  for a spreadsheet. It has your own notes, and nobody else's.

NOTES.md has the rules. There are four limits to know:

- Flowering can't be recorded past a trial's planned harvest, so its scientist has to put that off
  first. If a clash over the plot refuses that, no neighbor is warned of the later days.
- A sowing that's never recorded counts at its booked dates, whenever the seed really went in.
- Full-width letters, or look-alikes from another alphabet, make a different crop name, and trials of
  the two crops aren't kept apart.
- A mail that can't be sent for 72 hours is dropped. The flag remains.

Before you disable someone, have them cancel their unsown bookings, since nobody else can.

## Starting it

    ADMIN_EMAIL=you@example.com ADMIN_PASSWORD=a-long-password stet run

Open http://127.0.0.1:8080 and sign in with those. The first screen says what to set up. People join
by invitation, and `stet run` prints the mail that it would send. The server starts without the two
settings too, but nobody can sign in until it has had them. An admin gives out roles, and can demote
or disable any other admin. Running and testing need Node 22.15 or later.

    stet prove --thorough && stet test --thorough --scripts

## What's proved

For every call that the server takes (`State.rules` in src/state.stet):

- A trial is never booked or rebooked where it would clash with another. So it's out of pollen
  distance of every trial of its crop that flowers on any of the same days, or with fewer days
  between than the margin. Its plots aren't held by another trial, and they have their full rest
  before and after it.
- A trial is never recorded as sown in a plot that another sown trial holds or is resting, and no
  later change to its dates cuts into that rest.
- An overdue crop counts as standing through today exactly when it's sown, its planned harvest has
  passed with none recorded or noted, and no trial is recorded as sown after it in any of its plots.
  No trial is booked or sown in its plots for those days, or during the rest that follows.
- Only a manager or an admin notes plots clear, only for today and under such a crop, and a note is
  never changed. Until its scientist records the harvest, the trial counts as harvested on that day.
- A change to a trial gives it no new clash, unless it records flowering, a harvest on a later day
  than it had, or a sowing on or after the day that was booked. A trial that was entered as sown has
  no booked day. A close call that becomes an overlap counts as new.
- That rule doesn't stop an overlap from widening or a close call from narrowing. Nor does it cover
  a clash that comes from standing overdue, a manager's note, or a change to a crop or the field.
- Only its own scientist books, changes or cancels a trial.
- A sown trial keeps its plots and its crop, and is never unsown or removed. A harvested trial stays
  harvested, and keeps its other dates.
- A sowing that's recorded for another day moves the trial's other three dates by as many days, or
  none of them once its flowering is recorded.
- Flowering is recorded or corrected only on a sown trial that isn't harvested or noted clear, by a
  change that moves no other date. The record is never removed, no harvest is recorded before its
  start, and the days that were expected before the first record are kept.
- No sowing, start of flowering or harvest is recorded ahead of its day.
- Nothing is booked in a closed plot, or first recorded as sown there, and no planned harvest there
  is put off to today or later. A plot isn't closed until the day after the harvest of each trial
  that has it, or while an overdue crop counts as standing in it.
- Only a manager or an admin changes the crops or the field, and no two crops get the same name.
  Which spellings count as the same is only tested.
- A trial's crop is listed and its plots are on the field, and neither is taken from under it.
- Only a trial's scientist changes its notebook, which is deleted with the trial.

Working out what day it is at the farm is only tested, for every rule that depends on it. And those
proofs are about changes. Of the data that a release starts with, it checks only that each trial's
crop and plots exist, and that each notebook is on its owner's trial.

For booking:

- A booking that's accepted is saved with the name, crop, plots and dates that were entered.
- A booking or a change is refused as not fitting only for an unlisted crop, a plot that isn't open,
  or a clash that the rules above forbid. Refusing it for a date, such as one that has passed, is
  only tested.
- If two plots count as apart, no point of one is within pollen distance of any point of the other.
  That two which count as near really are is only tested.

For recording flowering:

- Its own scientist's record, from a screen that's up to date, is accepted exactly when the trial is
  sown and isn't harvested or noted clear, the start is from its sowing through today, and the end is
  from the start through its planned harvest. So no clash can refuse it. It's saved as it was entered.
- Changing a trial's dates, or recording its sowing or harvest, never moves the record. That renaming
  it doesn't is only tested.

For the flags and the mail:

- A screen is sent every trial's plots and dates as they're saved or noted, and is told just which
  crops count as standing. The flags and the planner go by that.
- Until it's harvested, a trial is flagged exactly when it could cross-pollinate with another, has a
  close call or, before it's sown, lacks its plot or its rest. It makes no difference whose the other
  trial is. Its flag shows a close call exactly when it has nothing worse.
- The table has a trial as "Possibly crossed" exactly when it's harvested, and shared a day of
  flowering with a trial of its crop within pollen distance. Drawing any flag is only tested, and so
  is that the trial's page agrees.
- Neighbors of one crop are a close call exactly when both flower, on no shared day but with fewer
  days between than the margin, and at least one has no record.
- When a change is checked for new risks, a mail is queued for each trial that has gained a risk, a
  close call or a shared day of flowering, even one that an overdue crop had already flagged. That
  leaves out a harvested trial, a change by its own scientist, and an overlap that eases to a close
  call.
- One is also queued, harvested or not, for each trial that has a new shared day of flowering because
  another trial has changed, unless its own scientist made the change. That nobody else is mailed, as
  of a harvested trial after a manager's new figure, is only tested.
- Which changes get that check is only tested, and so is sending the mail to the right person. All
  should get it but those that put nobody at risk: booking, moving, renaming or canceling a trial,
  and adding or removing a crop.
- A mail is only written for a trial that's flagged at that moment, which includes "Possibly crossed".

For the planner:

- For a trial that isn't sown, a plot is marked as working exactly when it's open and the trial there
  would clash with no other.
- On any date that it offers, all of the chosen plots are open and free of clashes, the sowing
  hasn't passed and the harvest is within ten years.
- A sown trial is judged in its own plots, whatever an unsaved change has chosen.
- Reading the rest of the form, drawing the map and moving the form to an offered date are only
  tested. So is that it offers a date whenever there is one, and the nearest.

For notebooks:

- The compiler checks that just one function can open a notebook, and it's proved to open only the
  notebook of the user that it's given.
- Someone else's notebook, or its absence, makes no difference to what you're sent of the trials, the
  field, the crops or your own name, or when you read, save or download notes (src/privacy.stet).
  Other calls are only tested.

For the download:

- Read as CSV with commas, the file has its headings and then one row of twelve cells for each trial
  that the table hands it, in that order. So no name or note splits a row or shifts a column.
- No cell begins with =, +, -, @, a tab or a carriage return. Each has its whole text, with an
  apostrophe in front just if it began with one of those.
- Which trials the table hands it, what goes in each column, and the file's name are only tested.
  No real spreadsheet was tried, and the file is only for one that splits at commas.

The proofs trust Stet's store and its sign-in, and say nothing of a call that panics.

## What's checked on every save, and tested

- That only a manager sets someone else's name.

## What's only tested

Besides what's named above:

- That each fair change is accepted and saved as it was asked for. src/season.tests compares the
  server with a model of NOTES.md, and share/model.tests is a slow model of the clashes.
- Everything that the screens show, including whom a change would put at risk, and the wording of
  refusals.
- The table's search, the warnings before a harvest, and what comes back of an unsaved plan or change.
- Races, stale screens, lost replies, crashes and a mail relay that's down, which are simulated.
- Who may make each call, that someone who has left may make none, and that no reply gives away an
  email address.

Each screen loads every trial. These figures are for the largest field. A record of flowering, a
harvest, a note, a change to a sown trial's dates and a manager's new figure each take as long as a
sowing, and other changes wait meanwhile.

| Trials | Sent to a screen, before compression | A booking | A sowing |
|-|-|-|-|
| 2,500 | 0.9 MB | 2 ms | 0.05 s |
| 10,000 | 3.5 MB | 6 ms | 0.16 s |
| 10,000, with 1,000 overdue that each flag another | 3.6 MB | 6 ms | 0.8 s |
| 10,000, with some 2,000 flagged for pollen | 3.2 MB | 5 ms | 1 s |
| 1,000 that each have half of the field | 12 MB | 3 ms | 0.8 s |

Downloading 10,000 trials takes 0.6 s with 500 characters of notes on each, and 6 s if every
notebook is full, which makes a file of 200 MB. slow/download.mjs tries that, and isn't in the gate.

With ten years of harvested trials in every plot, which is 10,400, the table opens in 0.2 s and a
sowing takes 0.02 s, whether none of them is possibly crossed or all are. slow/harvested.mjs times
that, and isn't in the gate either.

## Where things are

- share/ has the field, the dates and the clashes. Start with share/planting.stet. overdue.stet says
  which crops count as standing, and crossing.stet whose seed may be crossed.
- src/ is the server. state.stet and trial_rules.stet hold the rules, booking.stet decides what's
  refused, and access.stet says who may do what.
- site/src/ is the page, with a file for each screen.
- The .tests files are the tests. `busy_farm()` in src/demo.tests fills a farm for `stet eval`.

The page uses Stet's look, data table, dialogs, drafts, toasts, tooltips and combobox, and the data
table's rules for the map's arrow keys. It leaves out extra/zoomable, since the map is a grid of
buttons that needs the arrow keys for itself and scrolls when it's large, and extra/panes, since the
map sizes itself and the form beside it has one width.

## Putting it online
Stet's pages are experimental.

For a hosting service, run `stet release --verify --target x86_64-linux-gnu` and then `stet deploy docker`, which adds a Dockerfile and out/backup. Ship everything in out/, and give it these settings. `stet doc DEPLOY BACKUPS` has the rest.
- HOST=0.0.0.0 serves other machines, and PORT is 8080 by default. HOSTS lists the names that people call it by, separated by commas, such as notes.example.com or a router's nas.lan or nas.fritz.box. The server refuses any other, apart from an address or a local name such as localhost.
- STET_BEHIND_PROXY=https says that a proxy in front of it handles TLS. With no proxy, as on a local network, set it to `none`. Passwords and cookies then travel unencrypted.
- DATA is the folder that it saves in, which has to be on a disk that lasts. After the first start, set DATA_THERE=1, so that it won't start empty if that disk is missing. Back it up with `out/backup --from FOLDER --to NEW_FOLDER`, and never with cp.
- ADMIN_EMAIL and ADMIN_PASSWORD add an admin. Use an address that's yours, since its mail can reset the password. If no admin can sign in, a new address adds another.
- SMTP is the mail relay's HOST:PORT, and SMTP_LOGIN is user:password@HOST if it needs a login. MAIL_FROM is the sender's address, and SITE_URL is where a mail's links lead.
