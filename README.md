# Village Outreach Calendar

This page plans a year of vaccination visits for a clinic that has one motorbike. It shows how the spacing of the visits, and roads that close in the rains, delay a course of several doses. It also says how many doses to pack for each trip.

It follows estimated groups of children, and holds no personal records. The plan stays in your browser, and once the page has loaded it opens without a network.

## Starting it

You need Stet, and Node 22.15 or later. Run this in the project's folder, and open http://127.0.0.1:8080.

```sh
stet run --watch
```

To put the page on a website, run `stet release` and copy the folder site/dist there. Stet's pages are experimental, and this one has only been tried in Chromium.

## Planning a clinic

The page opens on a made-up clinic. You can try things on that, or choose **Start your own plan**.

1. Press the button that names the vaccine, and enter your program's minimum ages and gaps. The ones that it starts with are only an example. The menu beside it adds more vaccines.
2. Add each village, with its births in a month and how often it's visited.
3. Drag a visit to move it, and drag along a road to close it. The arrow keys and the forms do the same jobs.
4. Pick any visit that's marked `!` because it's too soon, or `×` because it's lost. The page says what it costs, and offers any changes that would help, which are called remedies.
5. Under the calendar, print the packing list, or follow the children through the year.

The **Plan** menu saves a copy to a file, which keeps it safe or takes it to another device.

## A worked example

This plans one village for 2027. Step 2 sets the year, so the figures don't depend on today's date.

1. Choose **Start your own plan**. If the browser already has a plan of yours, save a copy, and choose **Start a new plan** from the Plan menu. The vaccine is Pentavalent, from 6, 10 and 14 weeks, at least 4 weeks apart. It comes in vials of 10, and 10% is packed spare.
2. Press the button at the top that shows the year. Choose January and 2027, and press **Save**.
3. Press **Add village**. Enter the name Chisale, 30 births a month, and 12 January 2027 as the date of one visit. Leave the turnout at 100 and the visits at every 4 weeks, and press **Save**. The calendar shows 13 visits, and says that the average child waits 13.5 days.
4. Open **Packing list** under the calendar, and change "The whole year" to March 2027.

   | Date | Village | Dose 1 | Dose 2 | Dose 3 | Children due | Doses to pack | Vials |
   |-|-|-|-|-|-|-|-|
   | Tue 9 Mar 2027 | Chisale | 27 | 27 | 28 | 82 | 100 | 10 |

   The 82 children and the spare come to 90.2 doses, so you pack 10 vials.
5. Now let the rains close the road. Press **Add closure**, enter 1 March 2027 and 31 March 2027, and press **Save**. The visit of 9 March is marked `×`, and March has no trips. Change the list to April 2027.

   | Date | Village | Dose 1 | Dose 2 | Dose 3 | Children due | Doses to pack | Vials |
   |-|-|-|-|-|-|-|-|
   | Tue 6 Apr 2027 | Chisale | 57 | 27 | 28 | 112 | 130 | 13 |

   The 82 children are still due, and 30 more are old enough for their first dose, so you pack 13 vials.

## What's proved, and what's only tested

A proof covers every plan, while a test covers the plans that it tries. In all that follows, a *visit* is a planned one, and a *trip* is a visit that's made.

### Proved about the figures

These hold for each vaccine.

- **A dose is never counted before its minimum age or gap has passed.** No child has a dose before birth, two of one vaccine in a day, or more than the course has.
- **The children due at a visit are exactly those who may have a dose that day and haven't had it.** If a village has a second visit on the day of a trip, that visit's counts are only tested.
- **A trip vaccinates the turnout's share of the children due,** to within one child, in all and for each dose. Which children stay at home is only tested.
- **Children who miss a visit stay due,** until a trip gives them the dose.
- **Each village's children are accounted for.** Each month adds the births that were entered. On any day of the year, the children carried over and those born since add up to those waiting, partway and finished. Which days of a month the births fall on is only tested.
- **Each village has all its own visits in the year, once each, and no others.** Doses in the year are counted only on its trips. The dates that a rhythm gives are only tested.
- **A visit is made unless its road is closed or another trip has the motorbike,** and there's at most one trip in a day. Even before the year, no dose is counted behind a closed road, or in two villages on one day. Which village gets the motorbike is only tested.
- **A trip packs a dose for every child who is due,** in just the number of vials that [Packing](#packing) gives. Nothing is packed for a visit that isn't made.
- **Adding, changing or removing a vaccine never alters another's counts, delays or packs.**
- **A trip is marked too soon just when it's too soon for at least one vaccine.** Deciding that it's too soon for a vaccine is only tested.

### Proved about changes

These say what a change does. That it's offered, or goes through at all, is only tested.

- **"This and later" moves the picked visit and each of the village's visits on a later day, all by the same number of days, and no other.** That's proved for the years 1990 to 2109. "Only this one" is only tested, and so is whether a drag, a key, a button or a remedy asks for the right move.
- **"Every visit" moves each visit of the village's other rhythms by exactly as many days as was asked for the picked one.** Where the picked visit and its own rhythm end up is only tested.
- **When a village's rhythm changes from some day on, its earlier visits stay as they were, and all the others follow the new rhythm.** That's proved for the same years. That the form and the remedy choose the right day, and that earlier trips keep their counts and packs, are only tested.
- **A remedy never names a past day, and a past trip has no remedies.**
- **A remedy names every other village that would lose a trip in the year or the twelve months after.** How many it says, their order, that it names no other village, and which months those are, are only tested.

### What the proofs leave out

- How many children are carried over into the year is only tested. So it isn't proved that a child who missed a visit before the year is still due, or is packed for.
- The proofs cover the calculation, and not the screen. Reading the forms, and putting the right figures on the page, on paper and in files, are only tested.
- Nothing proves that the page always finishes, or never stops with an error.

### Checked on every call

The page leaves a remedy out if trying it would add, move or remove any village's past trip.

It stops with an error, and doesn't show a wrong figure, if two villages share an id or if two vaccines disagree about a visit. Opening a file and saving a village are proved to keep the ids apart. It also stops, and leaves the saved plan as it was, if a change would save a plan that couldn't be read back.

### Only tested

Everything else is only tested. That includes the delays and their causes, each visit's next chance, which remedies are offered and what they save, the packing totals, dragging, saving, and all that's drawn.

- A slow model takes a clinic one vaccine, one child and one day at a time, and borrows only the visits' dates and rhythms. The figures for each visit and each day are compared with it in generated clinics of up to four villages and three vaccines. They're also compared for 31 villages, and for the longest course.
- Remedies in generated clinics are compared with the model for what they save or cost, the trips that other villages lose, and the past trips that they leave.
- The changes that are tried, and the lines of "Biggest delays", are compared with those of each vaccine alone. Another test checks that rounding to the nearest vial changes nothing but packs.
- The model plays the same days before the year as the code does. So other tests check, for one village with no closures, that a visit's figures don't depend on the months shown. They agree exactly at full turnout, and the first visit's children due agree to about 2% at turnouts from 30%.
- The rhythms' dates are compared with a walk through the calendar. Each kind of move, and the words for a schedule, are checked after generated runs of moves and changes of rhythm.
- Page tests read figures and drawings back, and compare them with answers that were worked out by hand, or with the model's. One of them follows the worked example.
- Touch is tested with an emulated screen, and hasn't been tried on a real phone.
- Opening without a network, keeping the plan through a power cut, speed, and how a printout falls onto sheets have only been checked by hand.

## The rules

These add to the proved rules above. The brief leaves many of them open, so check that they suit your clinic.

### Villages and children

- A plan has up to 31 villages, each with up to 500 births a month. The form refuses a name that another village has, whatever its capitals, but a file with two of one name still opens.
- Births are spread evenly through each month. Children have doses only on these trips, and never leave the count by age.
- A village's turnout is the share of the children due who come. It's 100% unless you change it.
- The same visits were being made before the year began, so it opens with children already partway. They're played from a year and a whole course earlier.
- At a lower turnout they're played from further back, though that never takes it past five years. It adds the visits that the average child would miss for four more doses than the course has, at the slowest rhythm of the five years before.

### Visits and roads

- If two visits want the motorbike on one day, the village that's higher in the list has it. That's called a clash.
- Closures and clashes count on their own dates, even outside the year, and closures don't repeat. If the clinic really sorted out an earlier clash, move that visit on the earlier calendar.
- Visits repeat for ever, so a next chance is found even if a closure puts it years off. If higher villages then have the motorbike on each of its days for a year, the page says that no trip gets through for over a year.
- A visit is too soon if it turns children away with up to 7 days of a gap left, and no visit is planned in the week after they come due.
- Children who are only a little too young are mentioned, but the visit isn't marked, since some nearly always are. Those born after the visit aren't among them.
- A visit is past if its day is before today, and its details are then in the past tense. Today is by the device's clock, which an open page looks at each minute.

### Moving visits

- Moves start out as "This and later". It goes by where the visits stood before the move or the drag began, so another visit on the same day stays. A remedy's "with later visits" means the same.
- "Every visit" corrects the whole record. The picked visit's own rhythm follows it, so second Thursdays can become second Fridays. For the village's other rhythms, the heading and the form then name only what's still true, as in "Monthly, Fridays" or just "Monthly".
- Past visits can be moved by hand. The page says so when a move re-dates a past visit besides the picked one, or takes another into the past.
- On a touch screen, a finger that starts on a visit or a closure scrolls the page if it sets off more up or down than sideways. If it sets off sideways it drags, even if it wanders afterwards. That's judged once it has gone 8 pixels.
- A closure has to be picked before a finger can drag it, unless "Draw a closure" is on.

### Changing a rhythm

- A village's rhythm or date can change any number of times. Changing only its name, births or turnout keeps its schedule.
- "Keep past visits" starts ticked, and the new pattern then begins today. Without the tick, it replaces the whole schedule.
- The village's heading names the last pattern in the months shown, and when it takes over. Its form lists them all.

### Delays

- A child-day is one child going one day without a dose that's due. The delay is the year's child-days, divided by the year's births.
- "Biggest delays" has one line for each village and cause, which counts each visit once and gives its cost within the year. A line opens its worst visit that isn't past, if it has one.

### Remedies

- A remedy moves one visit, moves it with the later ones, or begins a new rhythm with it. That visit and the earlier ones keep their days under a new rhythm.
- No remedy moves every visit. If a visit clashes and so did the one before, its details say that "Every visit" corrects a day that was entered wrongly.
- A past trip's details say that it has passed. A past visit that wasn't made can be moved to the first free, open weekday from today on, even after the year. It takes the later visits along only if none of them has been made.
- A saving counts the waiting of the year's children, carried over or born in it, through the year and the twelve months after. Children born after the year don't count.
- The two remedies that save most are offered, unless one saves nothing or under a quarter of the best.
- A remedy says how many trips each other village would lose in those two years, in the list's order. Trips that a village gains aren't taken off, and a first clash after those years isn't mentioned. Lost trips have no part in which remedies are offered, or in their order.

### Vaccines

- A plan has one to twelve vaccines, in the order they were added, and their names must differ. Adding, changing or removing one is one step to undo, and the last can't be removed.
- A course has up to six doses, which end by 260 weeks of age. Ages and gaps are in days or weeks, since months vary.
- The vaccines share the villages, births, turnout, visits and closures. Each follows its own course, as though it had always been given.
- One vaccine is shown at a time. The delay figures, the calendar's overdue children and "Follow the children" are about it, and all the rest covers every vaccine.
- The first vaccine is shown until you choose another, and again if that one is removed or another plan is opened. Choosing isn't saved or undone, and it clears "days better" or "worse".
- Children are never added up across vaccines, since they're the same children. Child-days are, so a child who waits for two vaccines counts twice.
- With several vaccines, a visit's details give each one's children and doses, and a too-soon line in "Biggest delays" names those that it's about. With one, the details, the lines and the packing list's rows don't name it.
- The remedies that are tried are those for any of the vaccines alone. Each is judged by what it saves them all, and names those that it leaves worse off.

### Packing

- A trip takes the fewest whole vials that cover the children due and the spare.
- With "Round to the nearest vial" ticked in a vaccine's form, it takes the nearest number of vials instead. Exactly half a vial goes up, and the spare isn't rounded to whole doses first. If that would leave a child who is due without a dose, the trip takes one more vial.
- Each vaccine has its own tick, which starts off, and changes only its doses and vials to pack. The packing list says which are ticked, on screen and on paper, but its file has no column for that.
- The packing list has a row for each trip and vaccine, and a total for each vaccine. It can't be sorted in a way that would part a trip's rows, and on paper a trip is kept on one sheet.

### Saving

- Each change is saved in the browser at once, and every tab has the same plan. A form can't be saved once another tab has changed what it's about.
- The page asks before it replaces any plan but the untouched example or an untouched blank one.
- Plans and files from earlier releases open as they were. An earlier release needn't show a later one's plan correctly.

## Limits

- **The largest plan is slow, even at an ordinary turnout.** With everything at its limit, a move took 2 to 6 seconds at a turnout of 100%, and 18 to 60 at 80%. At a very low turnout it also uses about 2 GB of memory. With 20 villages of 40 births and nine vaccines, a move takes about half a second, or up to two seconds at a turnout of 30%.
- **Opening without a network needs HTTPS,** or the page served from the device itself.
- **The rhythm remedy drops later moves that were made by hand.**
- **"Every visit" can turn a month's last weekday into its fourth.**
- **A coming visit's remedies stay in the months shown,** so a better day just outside them isn't offered.
- **A long backlog depends on the months shown too.** The days before the year are only played back so far. So a village that has been cut off for longer than that, or whose turnout is under about 30%, opens with less than its whole backlog.

## The code

```sh
stet prove --thorough             # proves the claims
stet test --thorough --scripts    # runs the tests, some of them in Chromium
```

The code is in site/src. The folder rules has the plain functions and their claims, state has the saved plan and what's being done to it, and views draws the page. Start with rules/forecast.stet, whose opening comment says what a visit is called at each stage.

| In rules | What it works out |
|-|-|
| plan | What the nurse enters, and what's saved |
| patterns, schedule, schedule_words | The visits' days, how they're moved or changed, and the words for them |
| trips | Which visits are made |
| course, births, register, progress | Who is due at each visit, and who has a dose |
| census, accounts | Where a village's children have got to on a day |
| waits, delay, findings | How long they wait, and why |
| packing | The vials for a trip |
| forecast, joint | All of that for one vaccine, and then for them all |
| remedies, savings | The changes that would help, and by how much |

Each rule's claims are on its function, and the longer lemmas are in rules/proofs. The slow model is rules/model.tests. It and the spec functions are kept apart from the code that they check, however alike they look.

The page tests are in site/src, with a file for each subject. Their shared helpers are in pages.tests, and the texts that earlier releases saved are in releases.tests.

Most of a move's time goes on asking whether each group of children is due, in course and register. A slice there makes the page slower, so test/no_slices.sh checks their JavaScript for one. To time a move by hand, reload the page first, so that the plan is read from the browser's saved copy.

The page uses Stet's look, icons, data table, undo, dialogs, menus, tabs, toasts, tooltips, shortcuts and file button. It leaves these parts:

- The data table isn't used on paper. It took a minute and a half to print a busy year, and doesn't keep a trip's rows on one sheet.
- extra/sortable puts rows in order, while a visit is dragged to a date.
- extra/zoomable pans on a drag, which here draws a closure. The calendar scrolls sideways instead.
- extra/panes and the combobox aren't needed, since nothing is resized and each list of choices is short.
