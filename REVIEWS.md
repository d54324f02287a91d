# Reviews

## 9 January 2027, of 561718d

One bug was found. In each case below, today is Monday 1 March 2027 and the year is 2027. Unless it says otherwise, there's one village, Chisale, with 30 births a month and full turnout, visited every 4 weeks from 12 January. The vaccine is Pentavalent, from 6, 10 and 14 weeks, at least 4 weeks apart, in vials of 10 with 10% spare.

### Bug: once a visit has been moved past another, "This and later" moves the wrong visits

It takes along a visit that's earlier on the calendar, even a past trip that was made, or leaves a later one behind. The page's own remedies lead to this, and "This and later" is what moves start out as.

**The right answer** is that the picked visit and all those after it move, and no other. That's what the button says, and README.md: "Drag a visit to move it, along with the later ones, all its repeats or none." Moves start out that way so that changing a coming visit doesn't rewrite the past (the ticket in f1f226a).

1. **A past trip is re-dated.** Add Measles-rubella (39 and 65 weeks, vials of 10, 25% spare) and BCG (from birth, vials of 20, 50% spare), and close Chisale's road from 10 to 20 January. Pick 12 January, and take its only remedy, "Move it to Mon 1 Mar". The visits are now 9 February, 1 March, 9 March and so on. Reload, pick 1 March, and press "A day later".
   - Right: 1 March and the visits after it are a day later. The trip of 9 February stays, with 110 children due for Pentavalent and 140 doses of Measles-rubella packed.
   - Seen: that trip moves to 10 February, with 111 due and 150 packed. The page says "Past visits have moved too", but with "This and later" the only way to keep February is to undo the whole move.
2. **An earlier coming visit moves, with no notice.** With "Only this one", drag 1 June to 6 July. Choose "This and later", and drag 6 July to 8 July.
   - Right: 29 June stays.
   - Seen: 29 June moves to 1 July.
3. **A later visit is left behind.** After the same first drag, drag 29 June to 1 July with "This and later".
   - Right: 6 July moves to 8 July, as 27 July moves to 29 July.
   - Seen: 6 July stays, and all the visits after it move.

### For the owner to decide

None of these is counted as a bug, but each could hurt a user.

- **What a cut-off village packs depends on the months shown.** README.md names this gap, but the page gives no warning. Add Mpando below Chisale, with the same births and days, so that it never has the motorbike. Pick its 9 March, and take "Move it to Mon 8 Mar, with later visits". That trip packs 530 doses. It packs 470 if the calendar begins in March 2027, and 830 if it begins in April 2026. Should the page say when a backlog is cut short?
- **A very low turnout does the same, by less.** With visits every 8 weeks and a turnout of 10%, 12 January packs 1,490, or 1,600 if the calendar begins in February 2026. At 20% it's 900 or 910, and at 30% it's 610 either way.
- **The rhythm remedy drops later moves without saying so.** Visit every 3 weeks from 7 January, close the road from 15 to 19 November, and move 18 November alone to 22 November. Then take 11 March's "Visit every 4 weeks from this visit on". November's visit is back on the 18th, and lost. The village's form warns that moves will go, but the remedy doesn't.
- **"Every visit" can turn a month's last weekday into its fourth.** Visit monthly on the same weekday, from Friday 29 January. With "Every visit", move 26 March a day earlier and then a day later. Five visits end up a week earlier than they began, such as 30 April on 23 April. The heading does say "Fourth Friday".
- **The largest plan is slow at an ordinary turnout too.** README.md gives 3 seconds a move, and longer only at "a very low turnout". With 31 villages of 500 births and twelve six-dose vaccines, a move took 1.6 seconds at 100% and 16 at 80%. With clashes and remedies too, it took up to 35. A likelier clinic, of 15 or 20 villages of 40 births at 80% with nine vaccines, took about one.
- **README.md's question about the nearest vial is still open.** The page does as README.md says: 23 children and 10% spare pack 40 doses in vials of 20, where the ticket's words would give 20.

### What was tried

All of it was on the built page, in Chromium. Nothing else went wrong.

- **The figures.** The CSV of 40 random plans, 5,456 rows, was compared with a model written for this review. They had up to five villages and four vaccines at full turnout, with any rhythm, moves, closures and either rounding. 35 were the same. The other five differed by a cut-off village's backlog, and were the same once the model began on the day that README.md gives.
- **Edges.** The years 2000 and 2098, a village with no births, two visits to a village on one day, and each marked visit's remedies in the made-up clinic.
- **Odd text.** Names with quotes, commas, tags, accents and a leading `=`, and births such as `1,2`, `-3` and `600`.
- **Saved work.** Opening with the server stopped, and again after the browser was killed half a second after a move. Replacing a plan and undoing that with a second tab open, double clicks on Save and Replace, Ctrl+Z inside a form, and files that were empty or cut short.
- **The packing list and phones.** Sorting the list and then adding a vaccine, printing 234 trips of nine vaccines to a PDF, and long names at 320 px. The PDF's sheets were counted but not read, and no real phone was used.

## 9 January 2027, again, of 971c3b3

This looked where the review above didn't, and found two more bugs, the second a small one. The code hasn't changed since, so the bug above is still open. Today, the village and the vaccine are as above, unless a case says otherwise.

### Bug: after a change of rhythm, "Every visit" can put the earlier monthly trips in the wrong week

1. Add Chisale with "Monthly, on the same weekday" and 14 January, which is the second Thursday.
2. In its form, choose every 4 weeks and 11 March, and keep past visits. The visits are 14 January, 11 February, 11 March and so on. 11 March has 89 children due, and packs 100.
3. Choose "Every visit", pick 11 March, and press "A day later".

- **Right:** 11 February becomes 12 February, whether each visit goes a day later or second Thursdays become second Fridays. 12 March is still four weeks after it, with 89 due and 100 packed. README.md says that "Every visit" corrects the whole record, earlier rhythms included, and this correction was of one day.
- **Seen:** the earlier rhythm becomes "Third Friday of the month", so 11 February moves eight days, to the 19th. 12 March is marked 7 days too soon for 62 children, has 20 due, and **packs 30**. The page does say that past visits have moved, as it would have anyway.

Enter 11 February in step 1, and the calendar and the form read just the same after step 2. But step 3 then gives second Fridays, and 12 March packs 100. So the answer depends on which visit's date was first typed, which the page no longer shows.

### Bug: the months form saves over another tab's change

Open the plan in two tabs, and in the first, open "The twelve months to plan". In the second, make July the first month, and save. Then press Save in the first.

- **Right:** it's refused, with "This has been changed in another tab", as a village's form is. README.md: "A form can't be saved once another tab has changed what it's about."
- **Seen:** it saves with no warning, and the plan begins in January again. Only the choice of months is lost.

### For the owner to decide

- **On a phone, trying to scroll can move a village's visits.** At 360 px, put a finger on 9 March and swipe 200 px up, drifting 5 px left. That visit and all the later ones move two days, to Sundays, and the trip packs 30 in place of 100. Undo mends it until the page is closed. Should a swipe that's mostly up or down scroll instead?
- **The best remedy can take another village's trips without saying so.** A remedy names the vaccines that it costs, but not the villages. Both cases needed villages of very different sizes.
  - Give Chisale 100 births, and add Mpando with 2, every 4 weeks from 13 January. Close Chisale's road on 16 November, and Mpando's from 15 to 19 November. Chisale's first remedy is "Move it to Wed 17 Nov, with later visits", and the page calls that "6.0 days better". Mpando then never has the motorbike again, and its delay in 2028 goes from 13.6 days to 309.7.
  - Give Chisale 60 births, every 3 weeks from 7 January, and Mpando 3, every 6 weeks from 14 January. 11 March's only remedy, "Visit every 4 weeks from this visit on", takes four of Mpando's seven coming trips.
- **A better remedy is left out if it's just outside the months shown.** README.md names this limit, but the page doesn't. Visit every 4 weeks from 1 April, and close the road from 1 to 25 April. On a calendar that begins in January, 1 April is offered 31 March, which saves 870 child-days. On one that begins in April, it's offered only 26 April, which saves 304.
- **Opening without a network depends on where the page is served,** which README.md doesn't say. It worked from 127.0.0.1. Over plain HTTP under another name, as on a clinic's own network, it opened only until the browser's cache was emptied. From a file, it says that it needs a web server.

### What was tried

All of it was on the built page, in Chromium. Nothing else went wrong.

- **Runs of changes.** 24 random clinics, each on its own today, took 175 remedies, 111 changes of rhythm and 116 moves. No remedy or change of rhythm altered a past row of the CSV. Undo and Redo restored each change exactly, and a reload kept the result.
- **Turnouts from 50% to 100%.** Those clinics' 2,418 CSV rows were compared with a model in fractions of a child, written for this review. The children due were within 3, and the villages' Pentavalent delays within 6%. One clinic agreed only once the model began on the day that README.md gives, which is the limit on a backlog that's noted above. Every pack covered its children, and the census added up on the three days that were read.
- **Paper.** A month of nine vaccines was printed from dark mode to an A4 PDF, and its first two sheets were read. They had whole trips, repeated headings and the ticked vaccines' names.
- **Input.** Dragging visits and closures by emulated touch, Escape during a drag, Delete and Ctrl+Z, dates typed key by key, and ages such as `14.5` and `9 months`. No real phone or other browser was used.
- **Saved work and time.** Full storage and a damaged saved plan, which both give a warning. Going Back to the page after another tab's change, and midnight passing in Malawi. Files with a byte order mark, an earlier or later version, a repeated id, or the plan twice over.
- **Speed.** With 20 villages of 40 births at 80% and nine vaccines, a move took about half a second, even with the packing list open. Holding an arrow key for one second kept the page busy for ten.
