# Reviews

## 2027-01-09, at 2fe6149

I found four bugs, all small. None broke a rule about pollen, rest or who may change a trial.

### What I tried
- **The built server:** a stranger, a disabled scientist, a manager reaching above their role, 30
  bookings at once, a repeated call, other people's notebooks, odd names in mail, and a relay that
  put off one scientist's mail across a kill and a restart.
- **The download:** filters on odd names, notes changed between two downloads, no network, and 420
  notebooks of emoji, control characters and line breaks, which another CSV reader read back whole.
- **The screens:** unsaved plans, changes and notes across a reload, a restart and a late sowing,
  years from 1 to 9999, odd numbers, and the planner at 1280 by 800.
- **Ten years of the largest field,** as 40, 1,300 and 10,400 trials. The slowest screen took 8 s.

### Bugs, worst first
"Hybrids" is Ann's maize in A1 and A2 (sown Mar 1, flowering Jun 1 to 10, harvest Sep 1), and "Sweet"
is Bo's in B1 (Mar 20, Jun 18 to 27, Sep 20). Maize's pollen travels 25 m, on the usual field of 10
by 6 plots. Each starts on Mar 1, 2027.

1. **Searching the table for "At risk" finds nothing, though its rows say "At risk".**
   - Input: both are sown. On Jun 20, Ann records Hybrids' flowering as Jun 10 to 19, so both rows
     show "At risk". She searches the table for `At risk`, and downloads.
   - Right: both trials, on the screen and in the file. The search finds the other words in that
     cell, such as "Growing", and no filter picks out flagged trials.
   - Seen: "No results", and a file with only its headings, which reads as if nothing were at risk.
   - It also misses `Close call`, `Didn't flower` and the day that flowering ends (`Jun 19`). And
     `2027-06-01` finds a Hybrids that was harvested on May 31, whose row has no such date.
2. **An unsaved plan comes back without its tick for "It has already been sown".**
   - Input: Bo plans maize in A1, sown today, and ticks the box. He goes to Trials, comes back by
     "Plan a trial", and presses "Book these plots".
   - Right: the trial is Growing, as it is if he doesn't leave. NOTES.md says that an unsaved plan is
     kept until it's saved or discarded.
   - Seen: the name, crop, dates and plot come back, but the box is clear. The trial is saved as
     Booked, with no warning, so a crop that's in the ground can still be moved or canceled.
3. **With many plots chosen, the planner's map moves as the offers appear.**
   - Input: Hybrids is booked. At 1280 by 800, Bo plans maize (Mar 20, Jun 1 to 10, Sep 20), chooses
     the 24 plots D1 to J3 and D4 to F4, and then presses C1.
   - Right: the map stays where it is, as NOTES.md says for a field of six rows.
   - Seen: it drops 20 pixels, under the pointer. It does so at a 25th plot that works, too.
4. **Some invisible characters still make a second crop of the same name.**
   - Input: with Maize listed, a manager's call adds "Maize" followed by U+0001 (a control
     character) or U+2800 (a blank).
   - Right: "Maize is already listed", as for a soft hyphen. NOTES.md says that invisible characters
     make no difference, and trials of two crops aren't kept apart.
   - Seen: both were added.

### For the owner to decide
I saw each of these. All but the first are in NOTES.md or README.md, and look deliberate.

- **Should a trial that's entered as sown be marked harvested unasked?** It is if its harvest date
  has passed. On Mar 1, Ann entered wheat that was due on Feb 27. It became Harvested, which can't be
  undone, and Bo sowed its plot that day. That suits old records, but not a crop that still stands.
- **Should a harvested trial say that it may have been crossed?** Only its own page does. Once
  Hybrids and Sweet in bug 1 were harvested, Flag was empty for both, so a season report misses it.
  And if Sweet is harvested before Ann records the overlap, Bo gets no mail, though NOTES.md says
  that whoever gains a risk is mailed.
- **Should what really happened be refused?** Sweet's sowing on Mar 10 is refused as early, so it
  keeps its booked dates, and neither trial is flagged for an overlap on Jun 8 to 10. Flowering past
  a planned harvest can't be recorded either if the plot is booked next, so no neighbor is warned.
- **Should full-width or look-alike letters make another crop?** "Ｍaize", as a Japanese keyboard can
  type it, and "Mаize" with a Cyrillic а were both listed beside Maize.
- **NOTES.md's two questions stand.** A manager's file has nobody else's notes, and a trial named
  `a;=1+1` is written unquoted and unmarked. There was no spreadsheet here to open it in.
