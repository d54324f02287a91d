# Village Outreach Calendar

A planner for a clinic that has one motorbike. It shows how the spacing of village visits, and roads that close in the rains, delay a course of vaccine doses, and it says what to pack for each trip. It follows estimated groups of children, and holds no personal records. The plan stays in the browser, and once the page has loaded it opens without a network.

It's written in Stet, whose pages are experimental. It has only been tried in Chromium.

## Using it

The page opens on a made-up clinic. Try things on that, or choose **Start your own plan**.

1. Enter your program's minimum ages and gaps, with the button that names the vaccine. The ones that it starts with are only an example.
2. Add each village, with its births in a month and how often it's visited.
3. Drag a visit to move it, along with all its repeats, the later ones or none. Drag along a road to close it. The arrow keys and the forms do the same jobs.
4. Pick a visit that's marked `!` or `×` to see what it costs, and any moves that would help.
5. Under the calendar, play the children through the year, or print the packing list.

```sh
stet run --watch                  # serves it at http://127.0.0.1:8080, and needs Node 22.15 or later
stet prove --thorough             # proves the claims
stet test --thorough --scripts    # runs the tests, some of them in Chromium
stet release                      # writes the site to site/dist
```

## The rules that it keeps

These are proved, for every input, of the code in site/src/rules that works out the figures.

- **A dose is never counted before the minimum age or gap has passed,** by the course that was entered. A child is due from the first day that both allow. (course, register, forecast)
- **Children who miss a visit stay due,** that day and every later one, until a visit gives them the dose. A visit that's held gives one dose each to the share of those due that the turnout says, to within one child. (register)
- **Each village's children are accounted for.** A visit loses and invents nobody, and on any day the waiting, the partway and the finished add up to the children in the register who've been born. A month's births add up to the estimate. Handing those births to the register, month by month, is only tested. (register, progress, census, births)
- **No trip is made down a closed road, and there's at most one on any day of the plan's year.** Doses are only counted on trips that are made. Working out the visits' dates, and handing each village its own, is only tested. (trips, progress)
- **A trip packs a dose for every child who is due,** in the fewest whole vials that cover them and the spare. Splitting those children by dose is only tested. (packing, forecast)

The rest is only tested: the delays and their causes, which visits are too soon, the remedies, dragging, saving, and all that's drawn. For one village at full turnout, the children due, the days overdue and each day's census are compared with a slow model that takes one child and one day at a time. Page tests read figures and drawings back, and compare them with answers that were worked out by hand. Nothing proves that the page never panics.

## What it assumes

The brief leaves these open, so check that they suit your clinic.

- The motorbike goes to one village in a day. If two want it, the one higher in the list has it, and the other visit isn't counted.
- Births are spread evenly through each month, and children have doses only at these visits. A village's turnout is the share of those due who come, and it's 100% unless you change it.
- The same visits were being made before the year began, so it opens with children already partway. Closures count on their own dates, even outside the year, and don't repeat. Clashes outside the year are taken as sorted out.
- The delay is the days that children spend due for a dose without having it, during the year, divided by the year's births. A remedy's saving is for that year too.
- A visit is marked as too soon if it turns children away up to 7 days before they're due, because a gap hasn't passed, and they then wait over a week. Children who are only a little too young are mentioned but not marked, since some nearly always are.
- A plan has one course, of up to six doses that end by 260 weeks of age. Ages and gaps are in days or weeks, since months vary. It has up to 31 villages, of up to 500 births a month.

## The code

site/src/rules has the plain functions and their claims, and forecast.stet there is the place to start. site/src/state has the saved plan and what's being done to it, and site/src/views draws it.

It uses Stet's look, icons, data table, undo, dialogs, menus, tabs, toasts, tooltips, shortcuts and file button. It leaves these:

- extra/sortable puts rows in order, and a visit is dragged to a date.
- extra/zoomable pans on a drag, which here draws a closure. The calendar scrolls sideways instead.
- extra/panes and the combobox aren't needed, since nothing is resized and each list of choices is short.
