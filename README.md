# Field Plots

Field Plots is a web app in which the scientists of a research farm book plots for their trials. It
keeps trials that could cross-pollinate apart, in distance or in flowering time, and sees that each
plot gets its rest.

A manager lays out the field, lists the crops and invites the scientists. A scientist enters a crop
and its dates, and the map shades the plots that would work. For a plot that wouldn't, it says why
and offers the nearest dates that would. As the season goes on, each scientist records their
sowing, flowering and harvest. If that puts a trial at risk, the app flags it and mails its scientist.

Everyone sees a map of the field, a calendar of flowering, and a table of trials that they can
search and download. Each trial also has a notebook for its scientist alone. NOTES.md has the rules.

## Trying it

You need Stet, and Node 22.15 or later. This starts the server with an empty farm, in a temporary
folder:

    DATA=$(mktemp -d) ADMIN_EMAIL=you@example.com ADMIN_PASSWORD=a-long-password stet run

1. Open http://127.0.0.1:8080, and sign in with that address and password. The field begins as 10 by
   6 plots of 10 m, with paths of 2 m.
2. Press **Crops** and then **Add a crop**. Name it Maize, with pollen that travels 25 m and a rest
   of 365 days, and press **Save**.
3. Press **Trials** and then **Plan a trial**. Name it Hybrids and choose Maize. Enter April 1 for
   the sowing, June 1 to June 10 for the flowering and September 1 for the harvest, all of next year.
4. Press plot A1, at the map's top left, and then **Book these plots**. The trial's page opens, and
   says "Booked".
5. Plan a second trial, named Sweet, with the same crop and dates. The planner now says "51 of 60
   plots would work."
6. Press B1, which is next to Hybrids and isn't one of those, and then **Book these plots**. The
   booking is refused, and the screen says this, with next year in place of YEAR:

   > That doesn't fit. “Hybrids” (Admin) is 2 m away, and also flowers from Jun 1 to Jun 10, YEAR.
   > Maize pollen travels 25 m.

7. Press B1 again to let it go, and book D1. It's 26 m from Hybrids, so it's accepted.

To keep a farm, leave out DATA, and it's saved in the folder data/. The server starts without the
admin's two settings too, but nobody can sign in until it has had them. Other people join by an
invitation from the People screen, and `stet run` prints the mail that it would send. An admin gives
out roles, and can demote or disable any other admin.

## Limits

- Flowering can't be recorded past a trial's planned harvest, so its scientist has to put that off
  first. If a clash over the plot refuses that, no neighbor is warned of the later days.
- A booking whose sowing is never recorded counts at its booked dates, even once they have passed,
  whenever the seed really went in.
- Nobody can cancel the bookings of someone who has left. So before you disable someone, have them
  cancel those that aren't sown.
- Some names that look alike make different crops, whose trials aren't kept apart. That happens with
  full-width letters, with look-alikes from another alphabet, and with U+0001 or U+2800 after a name.
- A mail that can't be sent for 72 hours is dropped. The flag remains.
- The map of the field shows any day from 180 days back to 540 ahead.
- The download is for a spreadsheet that splits at commas. One that splits at semicolons or tabs
  could run what follows one of those, or a line break, inside a name or a note.
- The planner's map can move once about 25 plots are chosen.
- Very long names spill off a narrow screen.
- With a thousand trials all flagged against each other, a sowing and some screens take seconds.

Each screen loads every trial. These figures are for the largest field. A record of flowering, a
harvest, a note, a change to a sown trial's dates and a manager's new figure each take as long as a
sowing, and other changes wait meanwhile.

| Trials | Sent to a screen, before compression | A booking | A sowing |
|-|-|-|-|
| 2,500 | 0.9 MB | 2 ms | 0.05 s |
| 10,000 | 3.5 MB | 6 ms | 0.16 s |
| 10,000, with 1,000 overdue that each flag another | 3.6 MB | 6 ms | 0.8 s |
| 10,000, with some 2,000 flagged for pollen | 3.2 MB | 5 ms | 1 s |
| 1,000 that each have half of the field | 12 MB | 3 ms | 0.8 s |

Downloading 10,000 trials takes 0.6 s with 500 characters of notes on each, and 6 s if every
notebook is full, which makes a file of 200 MB. slow/download.mjs tries that, and isn't in the gate.

With ten years of harvested trials in every plot, which is 10,400, the table opens in 0.2 s and a
sowing takes 0.02 s, whether none of them is possibly crossed or all are. slow/harvested.mjs times
that, and isn't in the gate either.

## What's proved, and what's only tested

This command proves the claims and runs the tests:

    stet prove --thorough && stet test --thorough --scripts

Two trials *clash* if they need a plot at once, leave it too little rest, or are of one crop within
pollen distance and flower together or within its margin. What's proved holds for every input.

**Saved trials.** It's proved that no call to the server breaks any of these (`State.rules` in
src/state.stet):

- A trial is never booked where it would clash with another, or sown in a plot that a sown trial
  holds or is resting. An overdue crop keeps its plots until it's harvested or noted clear, unless
  another trial is already recorded as sown after it.
- A change to a trial gives it no new clash, unless it records flowering, a late harvest or a sowing
  that wasn't early. It may still worsen a clash that the trial has, and a new one can also come
  from an overdue crop, a manager's note, or a change to a crop or the field.
- Only its own scientist changes a trial or its notebook. Only a manager or an admin changes the
  crops or the field, or notes plots clear.
- A sown trial keeps its plots and its crop, and a harvested trial stays harvested. Neither a record
  of flowering nor a manager's note is taken back.
- A sowing moves the other dates along until flowering is recorded. No sowing, start of flowering
  or harvest is recorded ahead of its day.
- Nothing is booked or first sown in a closed plot, and a plot isn't closed until its trials are over.
- Every trial's crop is listed and its plots exist, and no two crops have the same name.

Working out today's date at the farm is only tested, and so is which spellings are the same name.
That only a manager sets someone else's name is checked on every save.

**Fair answers.** It's proved that a booking is saved as it was entered, that a trial is only refused
as not fitting when it breaks one of those rules, and that no clash can refuse a record of flowering.
Plots that count as apart are proved to be out of each other's pollen distance. It's only tested
that those which count as near really are, and that every other fair change is accepted and saved as
it was asked for.

**Flags.** Until it's harvested, a trial is proved to be flagged exactly when it has a pollen clash
or, before it's sown, lacks its plot or its rest. The flag is "Close call" exactly when there's
nothing worse. Once it's harvested, it's "Possibly crossed" exactly when it shared a day of flowering
with a neighbor of its crop. Drawing the flags is only tested.

**Mail.** When a change is checked for new risks, it's proved that a mail is queued for each
unharvested trial that has gained one, and for any trial to which a change in another gives a new
shared day of flowering, unless its own scientist made the change. A mail is only written for a trial
that has a flag. Which changes get that check is only tested, and so are sending the mail and that
nobody else gets one.

**The planner.** It's proved that a plot is marked as working for an unsown trial exactly when it's
open and free of clashes, that the chosen plots work on any date that's offered, and that a sown
trial is judged in its own plots. Reading the rest of the form is only tested, and so is that the
nearest date is offered whenever there is one.

**Notebooks.** It's proved that someone else's notebook makes no difference to what you're sent of
the trials, the field, the crops, your name or your notes (src/privacy.stet). Other calls are only
tested.

**The download.** It's proved that no name or note splits a row, shifts a column or begins a formula,
when the file is read as CSV with commas. Which trials it has and what goes in each column are only
tested, and no real spreadsheet was tried.

**Everything else is only tested.** That includes all that the screens show, the example above, the
search, unsaved plans and changes, and who may make each call. Races, stale screens, lost replies,
crashes and a mail relay that's down are simulated. src/season.tests plays whole seasons on the server
and on a model of NOTES.md, and compares them.

The proofs trust Stet's store and its sign-in, and say nothing of a call that panics. They're about
changes, so of the data that a release starts with, it checks only that each trial's crop and plots
exist, and that each notebook is on its owner's trial.

## The code

The server is in src/, the page is in site/, and the rules that both use are in share/. Start with
share/planting.stet. AGENTS.md says where everything else is.

The page uses Stet's look, data table, dialogs, drafts, toasts, tooltips and combobox, and the data
table's rules for the map's arrow keys. It leaves out extra/zoomable, since the map is a grid of
buttons that needs the arrow keys for itself and scrolls when it's large, and extra/panes, since the
map sizes itself and the form beside it has one width.

## Putting it online
Stet's pages are experimental.

For a hosting service, run `stet release --verify --target x86_64-linux-gnu` and then `stet deploy docker`, which adds a Dockerfile and out/backup. Ship everything in out/, and give it these settings. `stet doc DEPLOY BACKUPS` has the rest.
- HOST=0.0.0.0 serves other machines, and PORT is 8080 by default. HOSTS lists the names that people call it by, separated by commas, such as notes.example.com or a router's nas.lan or nas.fritz.box. The server refuses any other, apart from an address or a local name such as localhost.
- STET_BEHIND_PROXY=https says that a proxy in front of it handles TLS. With no proxy, as on a local network, set it to `none`. Passwords and cookies then travel unencrypted.
- DATA is the folder that it saves in, which has to be on a disk that lasts. After the first start, set DATA_THERE=1, so that it won't start empty if that disk is missing. Back it up with `out/backup --from FOLDER --to NEW_FOLDER`, and never with cp.
- ADMIN_EMAIL and ADMIN_PASSWORD add an admin. Use an address that's yours, since its mail can reset the password. If no admin can sign in, a new address adds another.
- SMTP is the mail relay's HOST:PORT, and SMTP_LOGIN is user:password@HOST if it needs a login. MAIL_FROM is the sender's address, and SITE_URL is where a mail's links lead.
