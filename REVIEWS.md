# Reviews

## 2027-01-09, at 2fe6149

I found four bugs, all small. None broke a rule about pollen, rest or who may change a trial.

### What I tried
- **The built server:** a stranger, a disabled scientist, a manager reaching above their role, 30
  bookings at once, a repeated call, other people's notebooks, odd names in mail, and a relay that
  put off one scientist's mail across a kill and a restart.
- **The download:** filters on odd names, notes changed between two downloads, no network, and 420
  notebooks of emoji, control characters and line breaks, which another CSV reader read back whole.
- **The screens:** unsaved plans, changes and notes across a reload, a restart and a late sowing,
  years from 1 to 9999, odd numbers, and the planner at 1280 by 800.
- **Ten years of the largest field,** as 40, 1,300 and 10,400 trials. The slowest screen took 8 s.

### Bugs, worst first
"Hybrids" is Ann's maize in A1 and A2 (sown Mar 1, flowering Jun 1 to 10, harvest Sep 1), and "Sweet"
is Bo's in B1 (Mar 20, Jun 18 to 27, Sep 20). Maize's pollen travels 25 m, on the usual field of 10
by 6 plots. Each starts on Mar 1, 2027.

1. **Searching the table for "At risk" finds nothing, though its rows say "At risk".**
   - Input: both are sown. On Jun 20, Ann records Hybrids' flowering as Jun 10 to 19, so both rows
     show "At risk". She searches the table for `At risk`, and downloads.
   - Right: both trials, on the screen and in the file. The search finds the other words in that
     cell, such as "Growing", and no filter picks out flagged trials.
   - Seen: "No results", and a file with only its headings, which reads as if nothing were at risk.
   - It also misses `Close call`, `Didn't flower` and the day that flowering ends (`Jun 19`). And
     `2027-06-01` finds a Hybrids that was harvested on May 31, whose row has no such date.
2. **An unsaved plan comes back without its tick for "It has already been sown".**
   - Input: Bo plans maize in A1, sown today, and ticks the box. He goes to Trials, comes back by
     "Plan a trial", and presses "Book these plots".
   - Right: the trial is Growing, as it is if he doesn't leave. NOTES.md says that an unsaved plan is
     kept until it's saved or discarded.
   - Seen: the name, crop, dates and plot come back, but the box is clear. The trial is saved as
     Booked, with no warning, so a crop that's in the ground can still be moved or canceled.
3. **With many plots chosen, the planner's map moves as the offers appear.**
   - Input: Hybrids is booked. At 1280 by 800, Bo plans maize (Mar 20, Jun 1 to 10, Sep 20), chooses
     the 24 plots D1 to J3 and D4 to F4, and then presses C1.
   - Right: the map stays where it is, as NOTES.md says for a field of six rows.
   - Seen: it drops 20 pixels, under the pointer. It does so at a 25th plot that works, too.
4. **Some invisible characters still make a second crop of the same name.**
   - Input: with Maize listed, a manager's call adds "Maize" followed by U+0001 (a control
     character) or U+2800 (a blank).
   - Right: "Maize is already listed", as for a soft hyphen. NOTES.md says that invisible characters
     make no difference, and trials of two crops aren't kept apart.
   - Seen: both were added.

### For the owner to decide
I saw each of these. All but the first are in NOTES.md or README.md, and look deliberate.

- **Should a trial that's entered as sown be marked harvested unasked?** It is if its harvest date
  has passed. On Mar 1, Ann entered wheat that was due on Feb 27. It became Harvested, which can't be
  undone, and Bo sowed its plot that day. That suits old records, but not a crop that still stands.
- **Should a harvested trial say that it may have been crossed?** Only its own page does. Once
  Hybrids and Sweet in bug 1 were harvested, Flag was empty for both, so a season report misses it.
  And if Sweet is harvested before Ann records the overlap, Bo gets no mail, though NOTES.md says
  that whoever gains a risk is mailed.
- **Should what really happened be refused?** Sweet's sowing on Mar 10 is refused as early, so it
  keeps its booked dates, and neither trial is flagged for an overlap on Jun 8 to 10. Flowering past
  a planned harvest can't be recorded either if the plot is booked next, so no neighbor is warned.
- **Should full-width or look-alike letters make another crop?** "Ｍaize", as a Japanese keyboard can
  type it, and "Mаize" with a Cyrillic а were both listed beside Maize.
- **NOTES.md's two questions stand.** A manager's file has nobody else's notes, and a trial named
  `a;=1+1` is written unquoted and unmarked. There was no spreadsheet here to open it in.

## 2027-01-09, a second look, at ab58232

I found three more bugs, all small and all in what a screen shows. None saved anything wrong. The
code hasn't changed since the review above, so its bugs and questions stand.

### What I tried
- **The built server:** an upgrade of the first release's data, a store that was damaged, cut short
  or in use, ADMIN_EMAIL set to a member's address, SITE_URL with a final slash, and odd time zones.
- **People:** invitations that were used, expired, withdrawn or disabled, inviting a member again,
  odd addresses, and a second person signing in after a first left unsaved notes.
- **Chromium:** double clicks on roles and on Delete, a held Enter key, dates typed key by key,
  decimal commas, sorting the table, dark mode, and long names at widths from 360 to 1280.
- **Stale screens:** a tab left open past midnight, one notebook in two tabs, typing during a slow
  save, two unsaved plans, and an unsaved change to a trial that's then moved or sown.
- **Every trial of a crop flagged at once,** by raising its pollen distance. With 260 trials, nothing
  took over 1.3 s. With 1,040, a sowing took 4 s, the first screen 11 s and the sowing's dialog 16 s.
- **Not tried:** `release --verify`'s second check, `stet deploy docker` and out/backup, which need
  tools that weren't installed here. The release itself passed.

### Bugs, worst first
Hybrids, Sweet and the field are as above, and each case starts on Mar 1, 2027.

1. **The screen for changing a sown trial can say that it's sown in a plot that it never had.**
   - Input: both are booked. On Hybrids' page, Ann presses Change, swaps A1 and A2 for H4, and goes
     Back without saving. She records the sowing, presses Change, and types Jun 25 as flowering's end.
   - Right: the screen has A1 and A2, where it's sown, and says that it would flower with Sweet. An
     unsaved change of dates is handled that way, under "These couldn't be put back".
   - Seen: "These plots are sown, and can't change. Chosen: H4", with H4 ticked as working and no word
     of Sweet. Saving is refused with "it keeps its plots and its crop", and pressing the plots does
     nothing. She has to press Discard or Cancel, and type her change again.
2. **The field can't be seen "on any day", as README.md says it can.**
   - Input: both are booked. Bo moves "Day shown" to each of its ends.
   - Right: he can reach last summer, and the end of B1's rest on Sep 19, 2028. Or else README.md
     gives the limit, which neither it nor NOTES.md does.
   - Seen: it stops at Sep 2, 2026 and at Aug 22, 2028, and there's no other way to choose a day.
3. **Long names spill off the screen.**
   - Input: Ann names a trial `2027_maize_drought_tolerance_hybrid_screen_rep1`, and opens it on a
     phone. An admin named "Dr. María de los Ángeles Fernández-Villaverde" has a window of 1024 pixels.
   - Right: both fit, since they're well within the 80 and 100 characters that are allowed.
   - Seen: the trial's title is cut off, and its page and Change scroll sideways. The admin's
     "Sign out" is off the right edge, and every screen scrolls sideways.

### For the owner to decide
I saw each of these. All but the last follow from NOTES.md, and look deliberate.

- **Should a harvest that's recorded by mistake be final, with no warning?** Once a sowing is saved,
  "Record harvest" takes the place of its button, and offers today. Ann saved that on Mar 1, and
  Hybrids was Harvested for good. The next day Bo booked maize beside it for the same days of
  flowering, with no flag. The dialogs for a first sowing and a manager's note do say that they're final.
- **Should a manager be able to cancel the bookings of someone who has left?** Bo was disabled with
  Sweet unsown. On Dec 1, B1 was still refused for maize until Sep 20, 2028, to rest from a crop that
  never grew. README.md says to have them cancel first, which a sudden departure doesn't allow.
- **Should an overdue crop's plot be offered for tomorrow, and nobody be mailed?** Ann's wheat was six
  days overdue when Bo booked its plot for the next day, with no flag. On that day his trial was
  flagged and its sowing refused. Neither of them got a mail.
- **Should a warning be dropped if the mail relay is down for days?** Bo's came after an outage of two
  days. After one of four it never came, though Sweet was still at risk. The server library gives up
  after 72 hours, which neither README.md nor NOTES.md mentions.
