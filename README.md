# Village Outreach Calendar

A planner for a clinic that has one motorbike. It shows how the spacing of village visits, and roads that close in the rains, delay each vaccine's course of doses, and it says what to pack for each trip. It follows estimated groups of children, and holds no personal records. The plan stays in the browser, and once the page has loaded it opens without a network.

It's written in Stet, whose pages are experimental. It has only been tried in Chromium.

## Using it

The page opens on a made-up clinic. Try things on that, or choose **Start your own plan**.

1. Enter your program's minimum ages and gaps, with the button that names the vaccine. The ones that it starts with are only an example. The menu beside it adds more vaccines, and chooses the one that's shown.
2. Add each village, with its births in a month and how often it's visited.
3. Drag a visit to move it, along with the later ones, all its repeats or none. Drag along a road to close it. The arrow keys and the forms do the same jobs.
4. Pick a visit that's marked `!` or `×` to see what it costs, and any moves that would help.
5. Under the calendar, play the children through the year, or print the packing list.

On a touch screen, a finger that starts on a visit or a closure, and sets off more up or down than sideways, scrolls the page and leaves the plan alone. One that sets off sideways drags, even if it wanders afterwards. That's judged once it has gone 8 pixels. A closure has to be picked before a finger can drag it, unless "Draw a closure" is on.

```sh
stet run --watch                  # serves it at http://127.0.0.1:8080, and needs Node 22.15 or later
stet prove --thorough             # proves the claims
stet test --thorough --scripts    # runs the tests, some of them in Chromium
stet release                      # writes the site to site/dist
```

## Several vaccines

A plan has one to twelve vaccines, in the order they were added, and their names differ as villages' do. They share the villages, births, turnout, visits and closures. Each follows its own course, as though it had always been given. Adding, changing or removing one is one step to undo, and the last can't be removed. A plan or a file from an earlier release opens with its one vaccine, but an earlier release can't read what this one saves.

- **One vaccine is shown,** at first the first, and again if the one that was chosen is removed or another plan is opened. The delay figures, the calendar's overdue children and "Follow the children" are about it. Choosing isn't saved or undone, and it clears "days better" or "worse". All the rest covers every vaccine.
- **A visit is too soon** if it is for any vaccine. Its details give each vaccine's own children and doses. Children are never added up across vaccines, since they're the same children.
- **"Biggest delays"** has one line for a village and cause, which counts each visit once and adds up the vaccines' child-days. So a child who waits for two vaccines counts twice. A too-soon line names its vaccines.
- **Remedies** are the changes that would be tried for any of the vaccines alone. Each is judged by the sum of what it saves them all, and names those that it leaves worse off.
- **The packing list** has a row for each trip and vaccine, and a total for each vaccine. It can't be sorted in a way that would part a trip's rows, and on paper a trip is kept on one sheet.
- **With one vaccine,** the details, the lines, the packing list and its file don't name it, so that file has no Vaccine column.

## Rounding to vials

A trip aims at the children due plus the spare, and rounds that up to whole vials. A vaccine whose form has **Round to the nearest vial** ticked goes to the nearest instead. Exactly half a vial goes up, and the spare isn't rounded to whole doses first.

- **Rounding down only takes from the spare.** If the nearest vial would leave a child who is due without a dose, the trip takes one more.
- **Each vaccine has its own tick,** which changes only its doses and vials to pack. It's saved with the plan, and is one step to undo. It starts unticked, for a new vaccine, in the made-up clinic, and in plans and files that were saved earlier. An earlier release drops it.
- **The packing list says which are ticked,** on screen and on paper. Its file has the same packs, and no column for the tick.

## The past, and remedies

A visit is past if its day is before today, by the device's clock, and its details are then in the past tense. A page that's left open looks at the clock each minute.

- **Moves** start out as "This and later". That moves the picked visit and each of the village's visits on a later day, by the same number of days. It goes by where they stood before the move, or before the drag began, so earlier visits stay, and so does another on the same day. A remedy's "with later visits" means the same.
- **"Every visit"** corrects the whole record. The picked visit's own rhythm follows it, so second Thursdays can become second Fridays. Every visit of the village's other rhythms, earlier or later, moves by exactly as many days as the picked one. The heading and the form then name only what's still true of such a rhythm, as in "Monthly, Fridays" or just "Monthly". An earlier release would open those monthly visits where they were before the move.
- **Past visits** can still be moved by hand. The page says so when a move re-dates a past visit besides the one that was picked, or takes another into the past.
- **A village's rhythm or date** can change any number of times. With "Keep past visits", which starts ticked, the past visits stay with their moves, and the new pattern gives all visits from today on. Unticked, it replaces the whole schedule. Changing only a name, births or turnout keeps the schedule. The heading names the last pattern in the months shown and when it takes over, and the form lists them all.
- **A remedy** never names a past day, and never adds, moves or removes a past trip that was made, in any village. A past visit that was made has none, and says that it has passed. One that wasn't can be moved to the first free, open weekday from today on, even after the year, and takes the later visits along only if none of them has been made. A coming visit's remedies stay in the year.
- **The rhythm remedy** begins with its visit. That one and all earlier ones keep their days.
- **No remedy moves every visit.** If a clashing visit's previous one clashed too, its details say that "Every visit" corrects a day that was entered wrongly.
- **A saving** counts the waiting of the year's children, carried over or born in it, through the year and the twelve months after. Children born after the year don't count. The two remedies that save most are offered, unless one saves nothing or under a quarter of the best. The delay figures and the costs in "Biggest delays" count only the year.
- **A remedy names each other village that would lose trips,** in the list's order, and says how many. It counts the trips that the plan makes now and then wouldn't, through the year and the twelve months after, and names those months. Trips that a village gains aren't taken off, and if none is lost it says nothing more, even if the two villages would first clash after those months. This has no part in which remedies are offered, or in their order.
- **A line in "Biggest delays"** opens its worst visit that isn't past, if it has one.
- **Children never leave the count by age.** The days before the year are only played back so far, so a village that has been cut off for longer than that, or whose turnout is under about 30%, opens with less than its whole backlog.
- **A clash before the year counts,** since its children stay due and have to be packed for. If the clinic really sorted it out, move that visit on the earlier calendar.

## The rules that it keeps

### Proved

These hold for each vaccine, in every plan. The names in brackets are the files in site/src/rules that have the claims.

- **A dose is never counted before its minimum age or gap has passed.** So no child has a dose before birth, two of one vaccine in a day, or more than the course has. (course, register, forecast)
- **The children due at a visit are exactly those who may have a dose that day and haven't had it,** dose by dose. If a village has a second visit on the day of a trip, that visit's counts are only tested. (register, progress, forecast)
- **At a turnout of 80%, a trip vaccinates 80% of the children due,** and likewise at any turnout. That's to within one child, in all and for each dose. Which children stay at home is only tested. (register, progress, forecast)
- **Children who miss a visit stay due,** until a visit gives them the dose. (register, forecast)
- **Each village's children are accounted for.** Each month adds the births that were entered. On any day of the year, the children carried over and those born since add up to those waiting, partway and finished. Which days of a month the births fall on is only tested. (births, census, accounts, forecast)
- **Each village has all its own visits in the year, once each, and no others.** Doses in the year are counted only on its trips that are made. The dates that a rhythm gives are only tested. (schedule, trips, forecast)
- **A trip is made unless its road is closed or another trip has the motorbike,** and there's at most one in a day. Even before the year, no dose is counted behind a closed road, or in two villages on one day. That the village higher in the list gets the motorbike is only tested. (trips, forecast)
- **A trip packs a dose for every child who is due.** It takes the fewest whole vials that cover them and the spare. With "Round to the nearest vial", it takes the nearest, with half a vial going up, or the fewest that cover the children if that's more. Nothing is packed for a trip that isn't made. That the tick changes nothing else for its vaccine, and no remedy, is only tested. (packing, forecast)
- **Adding, changing or removing a vaccine never alters another's counts, delays or packs.** (joint, plan)
- **A trip that's too soon for any vaccine is marked too soon, and no other is.** Deciding that it's too soon for a vaccine is only tested. (joint)

The rest are about the changes that the page offers. That a change is offered, or goes through at all, is only tested.

- **"This and later" moves the picked visit and each one on a later day, all by the same number of days, and no other,** for the years 1990 to 2109. That a drag, a key, a button or a remedy asks for the right move is only tested, and so is "Only this one". (schedule)
- **"Every visit" moves each visit of the village's other rhythms by exactly as many days as was asked for the picked one.** Where the picked visit and its own rhythm end up, and what the heading and the form then say, are only tested. (schedule)
- **When a village's rhythm changes from some day on, its earlier visits stay as they were,** and all the others follow the new rhythm, for the years 1990 to 2109. That the form and the remedy choose the right day, and that the earlier trips keep their counts and packs, are only tested. (schedule)
- **A remedy never names a past day, and a past trip that was made has no remedies.** (remedies)
- **A remedy names every other village that would lose a trip in the year or the twelve months after.** How many it says, their order, that it names no other village, and which months those are, are only tested. (remedies)

The proofs share three gaps.

- **How many children are carried over into the year is only tested.** The rules above count those children and the year's births, and no others. So it isn't proved that a child who missed a visit before the year is still due, or is packed for. A village that has long been cut off, or whose turnout is under about 30%, does open with too few.
- **They cover the calculation, and not the screen.** Reading the forms, and putting the right figures in the calendar, the details, the packing list and its file, are only tested.
- **Nothing proves that the page always finishes,** or never stops with an error.

### Checked as it runs

The proofs need each village to have an id of its own. Every forecast checks that first, and panics rather than mix two villages up. Opening a file and saving a village are proved to keep the ids apart.

A visit's vaccines are put together only if each one's forecast has that visit, with the same outcome. Otherwise it panics.

Each remedy is tried before it's offered, and is left out if any village's trips that were made before today would differ.

Every change to the plan is checked, before it's saved, by the rules that it will be read back by. One that broke them would panic, and leave the saved plan as it was.

### Only tested

That's all the rest: the delays and their causes, which visits are too soon, each visit's next chance, the ranking of troubles and their sums over the vaccines, which remedies are offered and what they save or cost, the packing totals, dragging, saving, and all that's drawn.

- A slow model (model.tests) takes a whole clinic one vaccine, one child and one day at a time, and borrows only the visits' dates and rhythms. It's compared with each visit's outcome, counts, pack, near misses and trips before and after, and with each day's census and overdue children by cause. That's done for generated plans of up to four villages and three vaccines, at any turnout, with either rounding and with changes of rhythm, for 31 villages of up to 500 births, and for the longest course.
- Remedies in generated clinics are compared with the model too, for what they save or cost each vaccine, the trips that they take from other villages and the past trips that they leave. The changes that are tried, and the lines of "Biggest delays", are compared with those of each vaccine alone.
- A generated clinic is compared with itself once one vaccine's tick is changed, for its counts, delays and lines, and for its worst visit's remedies.
- The model plays the same days before the year as the code does. So other tests check that a visit's figures don't depend on which twelve months are shown: exactly at full turnout, and the first visit's children due to about 2% at turnouts from 30%. Those have one village and no closures.
- The rhythms' dates are compared with a walk through the calendar, in any year. Each kind of move is checked after generated runs of moves and changes of rhythm, and so are the days that the heading and the form name after "Every visit".
- Page tests read figures and drawings back, and compare them with answers that were worked out by hand. For one clinic, the packing list, its file, the census and the piles are compared with the model, and so is its file with three vaccines.
- Swipes and drags by finger are tested in Chromium with an emulated touch screen, and haven't been tried on a real phone.
- No test starts the service worker or kills the browser, so opening without a network, and keeping the plan through a power cut, have only been tried by hand. Speed, and how a printout falls onto sheets, have only been checked by hand too.

## What it assumes

The brief leaves these open, so check that they suit your clinic.

- The motorbike goes to one village in a day. If two want it, the one higher in the list has it, and the other visit isn't counted.
- Births are spread evenly through each month, and children have doses only at these visits. A village's turnout is the share of those due who come, and it's 100% unless you change it.
- The same visits were being made before the year began, so it opens with children already partway. They're played from a year and a whole course earlier. At a lower turnout it's further, by the visits that the average child would miss for four more doses than the course has, at the slowest rhythm of the five years before, but that doesn't take it past five years. Closures and clashes count on their own dates, even outside the year, and closures don't repeat.
- The delay is the days that children spend due for a dose without having it, during the year, divided by the year's births.
- A visit is marked as too soon if it turns children away up to 7 days before they're due, because a gap hasn't passed, and no visit is planned in the week after they come due. Children who are only a little too young are mentioned but not marked, since some nearly always are. Those born after the visit aren't among them.
- Visits repeat for ever, so a next chance is found even if a closure puts it years off. If higher villages then have the motorbike on each of its days for a year, the page says that no trip gets through for over a year.
- The page asks before it replaces any plan but the untouched example or an untouched blank one. A form can't be saved once another tab has changed what it's about.
- A vaccine's course has up to six doses that end by 260 weeks of age. Ages and gaps are in days or weeks, since months vary. A plan has up to 31 villages, of up to 500 births a month.
- Each change works out every vaccine afresh. With 20 villages of 40 births and nine vaccines, a move takes about half a second, and one to two seconds at a turnout of 30%. With everything at its limit it takes 3 seconds. At a very low turnout too, it takes 4 to 6 seconds for each vaccine, and twelve use about 2 GB of memory.

## The code

site/src/rules has the plain functions and their claims, and forecast.stet there is the place to start. It's about one vaccine, and joint.stet puts them together. The longer lemmas are in its proofs folder. site/src/state has the saved plan and what's being done to it, and site/src/views draws it.

It uses Stet's look, icons, data table, undo, dialogs, menus, tabs, toasts, tooltips, shortcuts and file button. It leaves these:

- The data table isn't used on paper. It took a minute and a half to print a busy year, and doesn't keep a trip's rows on one sheet.
- extra/sortable puts rows in order, and a visit is dragged to a date.
- extra/zoomable pans on a drag, which here draws a closure. The calendar scrolls sideways instead.
- extra/panes and the combobox aren't needed, since nothing is resized and each list of choices is short.
