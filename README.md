# Village Outreach Calendar

A planner for a clinic that has one motorbike. It shows how the spacing of village visits, and roads that close in the rains, delay a course of vaccine doses, and it says what to pack for each trip. It follows estimated groups of children, and holds no personal records. The plan stays in the browser, and once the page has loaded it opens without a network.

It's written in Stet, whose pages are experimental. It has only been tried in Chromium.

## Using it

The page opens on a made-up clinic. Try things on that, or choose **Start your own plan**.

1. Enter your program's minimum ages and gaps, with the button that names the vaccine. The ones that it starts with are only an example.
2. Add each village, with its births in a month and how often it's visited.
3. Drag a visit to move it, along with all its repeats, the later ones or none. Drag along a road to close it. The arrow keys and the forms do the same jobs.
4. Pick a visit that's marked `!` or `×` to see what it costs, and any moves that would help.
5. Under the calendar, play the children through the year, or print the packing list.

```sh
stet run --watch                  # serves it at http://127.0.0.1:8080, and needs Node 22.15 or later
stet prove --thorough             # proves the claims
stet test --thorough --scripts    # runs the tests, some of them in Chromium
stet release                      # writes the site to site/dist
```

## Questions for the owner

1. **Should children leave the count at some age?** They stay due for ever. The days before the year are only played back so far, so a village that has been cut off for longer than that, or whose turnout is under about 30%, opens with less than its whole backlog. An age limit would settle that, but the brief has no place for children who leave.
2. **Should visits that are already past stay put?** The page doesn't know which trips have happened. "Every visit" and some remedies move the past ones too, so they don't show the one short gap that changing the day would really cause, and a remedy can name a day that has gone. "This and later" does show that gap.
3. **Should a remedy be judged over more than the year?** Part of a saving can be waiting that has only moved past the year's edge. Moving eight-weekly visits by one day "saved" 131 child-days in a village of 30 births a month.
4. **Should a clash before the year count?** It does, since its children stay due and have to be packed for. If the clinic really sorted it out, the year's first trips are packed too full until that visit is moved on the earlier calendar.

## The rules that it keeps

### Proved

These hold of the forecast that the page draws (`forecast.of_plan`, in site/src/rules), for every plan. Each says where its proof stops.

- **A dose is never counted before the minimum age or gap has passed,** by the course that was entered. So no child has a dose before birth, two in a day, or more than the course has. (course, register, forecast)
- **A visit's children due are just those whom the course allows a dose that day, and who haven't had it,** dose by dose. If a village has a second visit on the day of a trip, that visit's counts are only tested. (register, progress, forecast)
- **A trip that's made gives its doses,** to the share of those due that the village's turnout says, to within one child. The register is proved to keep to that for each dose as well, at each visit that it holds. The visits before the year are played at that turnout too. Which of a dose's children stay at home is only tested. (register, progress, forecast)
- **Children who miss a visit stay due,** that day and every later one, until a visit gives them the dose. Each visit finds at least as many due as the one before left. (register, forecast)
- **Each village's children are accounted for.** Every village is in the forecast, and each of the year's twelve months adds the births that were entered for it. On any day of the year, the children carried over and those born since add up to the waiting, who've had no dose, the finished, who've had them all, and the partway. How many are carried over, and which days of a month the births fall on, are only tested. (births, census, accounts, forecast)
- **Each village has all its own visits in the year, once each, and no others.** No dose is counted on a day when it has no visit or its road is closed, and in the year, only on a trip that's made. The date that a rhythm and its moves give each visit is only tested. (schedule, trips, forecast)
- **A trip is made unless its road is closed or another trip has the motorbike,** and there's at most one on any day of the year. Even before the year, no two villages have doses on one day. That the higher village wins is only tested. (trips, forecast)
- **A trip packs a dose for every child who is due,** in the fewest whole vials that cover them and the spare. Nothing is packed for a trip that isn't made. (packing, forecast)

The proofs are about calls that return. Nothing proves that the page never panics or always finishes, and no claim covers what a form hands to the rules or what a view draws.

### Checked as it runs

The proofs need each village to have an id of its own. Every forecast checks that first, and panics rather than mix two villages up. Opening a file and saving a village are proved to keep the ids apart.

Every change to the plan is checked, before it's saved, by the rules that it will be read back by. One that broke them would panic, and leave the saved plan as it was.

### Only tested

That's all the rest: the delays and their causes, which visits are too soon, each visit's next chance, the ranking of troubles, the remedies, dragging, saving, and all that's drawn.

- A slow model (model.tests) takes a whole clinic one child and one day at a time, and borrows only the visits' dates. It's compared with each visit's outcome, counts, pack, near misses and trips before and after, and with each day's census and overdue children by cause. That's done for generated plans of up to four villages at any turnout, for 31 villages of up to 500 births, and for the longest course.
- The model plays the same days before the year as the code does. So other tests check that a visit's figures don't depend on which twelve months are shown: exactly at full turnout, and the first visit's children due to about 2% at turnouts from 30%. Those have one village and no closures.
- The rhythms' dates are compared with a walk through the calendar, in any year.
- Page tests read figures and drawings back, and compare them with answers that were worked out by hand. For one clinic, the packing list, its file, the census and the piles are compared with the model.
- No test starts the service worker or kills the browser, so opening without a network, and keeping the plan through a power cut, have only been tried by hand.

## What it assumes

The brief leaves these open, so check that they suit your clinic.

- The motorbike goes to one village in a day. If two want it, the one higher in the list has it, and the other visit isn't counted.
- Births are spread evenly through each month, and children have doses only at these visits. A village's turnout is the share of those due who come, and it's 100% unless you change it.
- The same visits were being made before the year began, so it opens with children already partway. They're played from a year and a whole course earlier. At a lower turnout it's further, by the visits that the average child would miss for four more doses than the course has, but that doesn't take it past five years. Closures and clashes count on their own dates, even outside the year, and closures don't repeat.
- The delay is the days that children spend due for a dose without having it, during the year, divided by the year's births. A remedy's saving is for that year too.
- A visit is marked as too soon if it turns children away up to 7 days before they're due, because a gap hasn't passed, and no visit is planned in the week after they come due. Children who are only a little too young are mentioned but not marked, since some nearly always are. Those born after the visit aren't among them.
- Visits repeat for ever, so a next chance is found even if a closure puts it years off. If higher villages then have the motorbike on each of its days for a year, the page says that no trip gets through for over a year.
- The page asks before it replaces any plan but the untouched example or an untouched blank one. A form can't be saved once another tab has changed what it's about.
- A plan has one course, of up to six doses that end by 260 weeks of age. Ages and gaps are in days or weeks, since months vary. It has up to 31 villages, of up to 500 births a month. With all of those at their limits and a very low turnout, each change takes several seconds.

## The code

site/src/rules has the plain functions and their claims, and forecast.stet there is the place to start. The longer lemmas are in its proofs folder. site/src/state has the saved plan and what's being done to it, and site/src/views draws it.

It uses Stet's look, icons, data table, undo, dialogs, menus, tabs, toasts, tooltips, shortcuts and file button. It leaves these:

- extra/sortable puts rows in order, and a visit is dragged to a date.
- extra/zoomable pans on a drag, which here draws a closure. The calendar scrolls sideways instead.
- extra/panes and the combobox aren't needed, since nothing is resized and each list of choices is short.
