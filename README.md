# Field Plots

A research farm's plot planner. It keeps trials that could cross-pollinate apart, in distance or in
flowering time, and sees that each plot gets its rest.

- **A manager** lays out the field, lists the crops and invites the scientists.
- **A scientist** enters a crop and its dates, and the map shades the plots that would work. For a
  plot that wouldn't, it says why and offers the nearest dates that would.
- **Recording a late sowing** moves the trial's dates, flags the trials that are now at risk, and
  mails their scientists.
- **Everyone** sees the field on any day, a calendar of flowering and a table of trials. Each trial
  also has a notebook for its scientist alone.

NOTES.md has the rules, and the questions that the brief leaves open.

## Starting it

    ADMIN_EMAIL=you@example.com ADMIN_PASSWORD=a-long-password stet run

Open http://127.0.0.1:8080 and sign in with those. The first screen says what to set up. People join
by invitation, and `stet run` prints the mail that it would send. The server starts without the two
settings too, but nobody can sign in until it has had them. An admin gives out roles, and can demote
or disable any other admin. Running and testing need Node 22.15 or later.

    stet prove --thorough && stet test --thorough --scripts

## What's proved

For every call that the server takes (`State.rules` in src/state.stet):

- A trial is never booked or rebooked where it would clash with another. So it's out of pollen
  distance of every trial of its crop that flowers on any of the same days, its plots aren't held by
  another trial, and they have their full rest before and after it.
- A trial is never recorded as sown in a plot that another sown trial holds or is resting, and no
  later change to its dates cuts into that rest.
- No change to a trial gives it a new clash, unless it's a late sowing or a late harvest. A manager's
  change to a crop or to the field can, and so isn't covered.
- Only its own scientist books, changes or cancels a trial.
- A sown trial keeps its plots and its crop, and is never unsown or removed.
- Only open plots are booked, and only a manager or an admin changes the crops or the field.

For the functions that the server and the page share (share/):

- If two plots count as apart, no point of one is within pollen distance of any point of the other.
- Moving a trial's sowing moves its other three dates by as many days.
- The test that shades a plot passes exactly when a trial there would clash with no other. Drawing
  its answer, and leaving out closed plots, are only tested.

The compiler checks that just one function can open a notebook, and it's proved to open only the
notebook of the user that it's given.

## What's only tested

- That a booking which fits is accepted, and is saved as it was entered.
- That every trial at risk is flagged and its scientist mailed, and which dates are suggested.
- Everything that the screens show, the wording of refusals, and what day it is at the farm.
- Races, stale screens, lost replies and crashes, which are simulated.
- That no reply gives away a notebook or an email address.
- That a trial's crop and plots exist, and that only its scientist writes in a notebook. These are
  also checked on every save.

Each screen loads every trial. With the largest field and 2,600 trials, that was 1.1 MB before
compression, and the server took about 4 ms for a booking.

## Where things are

- share/ has the field, the dates and the clashes. Start with share/planting.stet.
- src/ is the server. state.stet and trial_rules.stet hold the rules, booking.stet decides what's
  refused, and access.stet says who may do what.
- site/src/ is the page, with a file for each screen.
- The .tests files are the tests. `busy_farm()` in src/demo.tests fills a farm for `stet eval`.

The page uses Stet's look, data table, dialogs, toasts, tooltips and combobox, and the data table's
rules for the map's arrow keys. It leaves out extra/zoomable, since the map is a grid of buttons
that needs the arrow keys for itself and scrolls when it's large, and extra/panes, since the map
sizes itself and the form beside it has one width.

## Putting it online
Stet's pages are experimental.

For a hosting service, run `stet release --verify --target x86_64-linux-gnu` and then `stet deploy docker`, which adds a Dockerfile and out/backup. Ship everything in out/, and give it these settings. `stet doc DEPLOY BACKUPS` has the rest.
- HOST=0.0.0.0 serves other machines, and PORT is 8080 by default. HOSTS lists the names that people call it by, separated by commas, such as notes.example.com or a router's nas.lan or nas.fritz.box. The server refuses any other, apart from an address or a local name such as localhost.
- STET_BEHIND_PROXY=https says that a proxy in front of it handles TLS. With no proxy, as on a local network, set it to `none`. Passwords and cookies then travel unencrypted.
- DATA is the folder that it saves in, which has to be on a disk that lasts. After the first start, set DATA_THERE=1, so that it won't start empty if that disk is missing. Back it up with `out/backup --from FOLDER --to NEW_FOLDER`, and never with cp.
- ADMIN_EMAIL and ADMIN_PASSWORD add an admin. Use an address that's yours, since its mail can reset the password. If no admin can sign in, a new address adds another.
- SMTP is the mail relay's HOST:PORT, and SMTP_LOGIN is user:password@HOST if it needs a login. MAIL_FROM is the sender's address, and SITE_URL is where a mail's links lead.
