# Three Bells, One Bus

A town's school morning, drawn by WebGPU. If every school starts at eight, the first town needs 27
buses. Stagger the bells and one bus can make several runs, so 11 will do, and you can get it lower.
The buses leave yellow loops through the dawn, the spare ones drive back to the depot, and each
neighborhood is the color of the sky that its children wake to.

- **Turn a school's clock** to change its bell, or let the page look for better bells.
- **Move the whole morning.** Earlier and Later move every bell five minutes, with the same buses.
- **Set limits.** Give a school a window for its bell, hold it where it is, or say that nobody gets
  up before 6:30. The search keeps to them.
- **Build.** Place and move schools, lay and erase roads, and add homes. Each new town has a hamlet
  that's still waiting for its road. Every change is planned at once, and can be undone.
- **Look closer.** Point at a house to read about its child's morning, press a bus to follow it, or
  scrub through the schedule under the map. The Look tool shows the houses behind the schools. Drag
  and scroll to move about. `?` lists the keys.
- **With no mouse,** tab to the map, and move its ring with the arrows. Enter presses, and Space
  holds or lets go.

To run it:

    stet run      # serves it at http://127.0.0.1:8080, for a browser that has WebGPU
    stet prove    # proves the rules
    stet test     # needs Chromium, and takes a few minutes

## The rules

### Proved

The proofs cover the rules in site/src/rules, and take Stet's own library on trust. That the
controls ask for the right change, and that the page shows and saves the answer, is only tested.

**Of every plan,** for any town (plan.stet, promises.stet and bells.stet):

- A child who has any road to a school for their age has exactly one seat, on a run from their own
  corner to the nearest such school. A child with no road has none.
- Every run reaches its school five to ten minutes before the bell. It carries 1 to 20 children, and
  has time to drive from stop to stop, and 12 seconds for each of them to board.
- Nobody rides longer than the ride limit, except a child whose direct drive is already longer than
  that. That child rides at most five minutes more than the direct drive.
- Every run has exactly one bus. A bus goes on to another run only if it has two minutes to unload,
  and then time to drive there.
- No smaller fleet could drive those runs under that rule.
- The driving times are those of the shortest ways along the roads, at 45 seconds a block.
- A school's window and "Nobody up before" don't change a plan: with the same bells, it has the same
  runs, seats and buses.
- Planning always ends, and never panics unless it runs out of memory or stack.

**Of what a parent reads** (commutes.stet, summary.stet, bells.stet and hours.stet):

- Each child is given the bus, school, boarding time and arrival of their own seat, and wakes 45
  minutes before boarding. Only a child with no seat is given none.
- The children who are said to live too far away are exactly those whose ride is over the ride
  limit. The direct drive that's quoted is from their home to their school, and is over it too.
- The panel's figures are the plan's: its buses, the children with and without seats, those who live
  too far away, those who wake before the alarm limit ("Nobody up before") and their schools, the
  first alarm, the time by which over half are up, and the longest ride.
- The fleet that's quoted for other bells, including eight o'clock, is just the one that the town
  would get if its clocks were turned to them, windows aside. The spare buses are the eight o'clock
  fleet less the working one, or none if the bells need more than that.
- The hours that the map and the schedule show take in every run. They begin at 5:30, unless a run
  starts before that.

**Of limits and the search** (town.stet, alarms.stet, listing.stet and search.stet):

- Every bell is from 7:00 to 9:30, in steps of five minutes, and inside its school's window. Where
  that isn't proved, it's checked each time a bell is set.
- Moving one end of a window, holding a school and All at eight each do what Limits says, below.
- The search changes nothing but the bells. It begins by moving only the schools that wake a child
  before the alarm limit, and no further than it must. After that it suggests other bells only if
  they need fewer buses than those.
- With any bells that it suggests, finished or not, a child wakes before the alarm limit only if
  their school is at its latest bell.
- If the limits leave 1,000 sets of bells or fewer, a finished search has the fewest buses of them
  all, and says so. With more sets it never says so, and may miss the best.

**Of Earlier and Later** (shifting.stet):

- A press moves every bell by the same five minutes, and changes nothing else. If any bell would
  leave its window, and only then, it moves none. Which school it then names is proved too, and is
  set out below.
- Moving every bell by the same time changes neither the number of buses nor the number that eight
  o'clock would take. Nobody gains or loses a seat. Each child keeps their bus's number, their
  school and their length of ride, and boards and arrives just that much earlier or later.

**Of building** (roads.stet and building.stet):

- A road joins two neighboring junctions, and runs both ways. Laying one joins its two ends by the
  fewest blocks, and changes no other road. Removing a block leaves the rest alone.
- Placing or moving a school never loses a child or changes one's age, and moves only the families
  on its site. If their roads lead to an empty corner, they go together to the nearest one, and none
  loses a seat. Here "nearest" counts blocks across the map, so it may be a long way round by road.
- A new school costs no other child a seat, but moving a school can. A new school's window is fully
  open, and one that's moved keeps its bell and window.
- If nothing in a town stands on anything else, or in the river, then that's still so after a school
  is placed or moved, or homes are added. Building is refused only if the site is wet or taken, the
  school names have run out, or the families there have nowhere to go.

**Of Undo and Redo** (history.stet):

- A new step goes after the others and clears Redo, and the latest 200 are kept. Undo and Redo each
  move one step, and lose none. That each change becomes a step is only tested.
- A save has the town, with up to 20 steps to undo and 20 to redo. To fit in less room, it drops the
  oldest steps to undo, then the farthest to redo, and never the town.

### Only tested

- That the page shows those proved values: the panel, the captions, the schedule and the picture,
  and how times are rounded and written. The tests look in the picture for each kind of thing, and
  check each child's house and stop, and that each bus is at each stop on time.
- That each tool applies the right change to the thing that it's used on, by the pointer or the
  keys, that the search's bells are the ones that get set, and what makes one step to undo.
- That the panel's controls set the right limit, that clocks and sliders show their windows and stop
  at the ends, and the words of the search's closing message. Also that each of the 31 times, typed
  into either end of a window, saves just what picking it does.
- That a swipe or an interrupted touch on any of the panel's sliders leaves the town and its steps
  alone, and that after any touch there the panel shows what's saved. Also that no tool changes a
  map that can't be shown.
- That Earlier and Later set the town that they ask for, or else leave it and Redo alone, and the
  words of their message. Also that they stay put, and work by the keys and by touch.
- That every house behind a school can be seen and read, that the shading changes from five to nine
  and agrees with its legend, that the sliders stay put as the fleet and the limits change, and that
  the schedule's rows can be read and pressed.
- That Help opens at its heading, and that the keys alone read all of it and close it. That
  the page fits touch screens from 320 pixels wide, with every tool on screen at its full size.
- That a reload keeps the town and its steps, that tabs share them, and that a browser that's short
  of room keeps as many as fit. A saved town's roads, bells and limits are checked as it's read,
  but not whether its buildings overlap.
- That a new town starts with nothing on top of anything else, and with a seat for everyone outside
  its hamlet. Also which junctions are too near the river, and that there are nine school names.
- That the stack is deep enough for planning, with as many runs as the town has lots. The gate
  tries that natively, and `stet test --js site/src/rules/fleet.tests` as JavaScript.
- That nothing outside planning and its figures panics.
- That children share runs at all, and that the search ends and finds better bells, even within
  tight limits. The runs are chosen greedily, so other runs might need fewer buses, and among more
  than 1,000 sets the search may miss the best bells.

Nothing checks how the bells sound, and the page has only been run in Chromium, with its software
GPU and emulated touch.

## Limits

- Each school has a window, from its earliest bell to its latest, and its bell is always inside it.
  Moving one end past the other takes that end along, and a bell that's left outside goes to the
  nearer end. A school whose ends are equal is held, however they got so, and its lock opens them.
- **A typed time is taken at its last digit,** however slowly it's typed, and then does just what
  picking it does, as one step to undo. Until then the town stays as it is, and the field shows in
  yellow the first time that starts that way, such as 9:00 for `9`. Enter, leaving the field or a
  shortcut such as Undo takes that one. Keys that spell no time in the list, such as `8:47` or
  `845`, change nothing, and the time can be typed again straight after them.
- All at eight gives each school its bell that's nearest 8:00. The figure for "if every school
  starts at eight" ignores windows.
- "Nobody up before" is Off, or from 6:00 to 8:00. It moves no bell and blocks no change. The panel
  counts the children with seats who wake before it, to the second, and marks their schools.
- The search first moves each marked school to the first bell in its window that wakes nobody too
  early, or else to its latest, and never sets an earlier one. Buses are saved from there.
- If that leaves 1,000 sets of bells or fewer, it tries them all, and says that it found the fewest.
  A town of one or two schools has that few even with no limits. If the limits leave more, it looks
  about three times as long before it gives up as it does with none.
- Limits are part of the town, so they're undone, saved and shared with it. New schools, new towns
  and towns from before there were limits have none.

## Touch, and a map that can't be shown

- A slider in the panel tries out each stop as a finger reaches it, and lifting the finger makes one
  step. If the touch scrolls the page, only stops a page that's still gliding, or is interrupted,
  it's taken back: it makes no step, and leaves Redo alone. Like a drag on the map that's taken
  back, it ends a search if it changed the town meanwhile.
- A finger that stops a gliding page on the map builds and erases nothing.
- While the map can't be shown, because the browser has no WebGPU, hasn't started it or has taken it
  away, it takes no presses, keys or focus, and a swipe there scrolls the page. A drag that was
  under way is taken back. The rest of the page still works.

## Earlier and Later

- A press moves every bell five minutes, as one step to undo, or else it moves none and makes no
  step. It never changes the number of buses, or any child's bus or length of ride.
- If a bell would go before 7:00 or past 9:30, nothing moves, and a message names the first such
  school in the panel. "Nobody up before" doesn't stop a press.
- **A window stops a press too,** so one held school stops both buttons. The ticket that asked for
  them doesn't mention windows, but a bell is always inside its own, and a press can't leave one
  bell behind. The message is the same, and names the first school at that end of its window, unless
  some bell would go before 7:00 or past 9:30.
- Only a press that moves the bells ends a search. Like Undo, the buttons wait for a drag on the map
  to end.
- On a phone, the message comes at the top of the window if the buttons are in its lower half, so as
  not to cover them.

## What the brief left open

- "Limited ride times" and "a seat for every child" can conflict. The seat wins, as above. The panel
  counts the children who are over the limit, and their houses are in white diamonds. A house with
  no road is in a red ring.
- A bus that has no road from the depot spends the night at its first school.
- A child wakes 45 minutes before boarding. The shading is the mean for the houses nearby. It
  runs from five to nine, and its first color also stands for anything earlier.
- Except for the alarm limit, the search moves no bell, and makes no step to undo, until it has
  saved a bus. From then on, between bells that need the same buses, it prefers those nearer 8:30.
- The schedule's rows are numbered as the captions number the buses. They keep their height, and
  scroll, and following a bus brings its row into sight.
- A school's clock hides the houses on the corner north of it, and a press there turns the clock.
  With Look in hand, the schools fade and their names go, so those houses can be seen and read.
- The depot grows with the fleet, and past some 55 buses in a yard, the last bays are out of view.
- The district owns the buses that eight o'clock would take, and those it doesn't need are spare.
- Bells are from 7:00 to 9:30, in steps of five minutes. A town can have nine schools.
- If the roads from a school's site lead to no empty corner, its families move to the nearest one on
  any road, or else into a field. They may then be shown as having no seat.
- The browser keeps one town, with 20 steps of Undo and 20 of Redo, and all its tabs share them. So
  Undo takes back the latest change, whichever tab made it. A tab can go back 200 changes, until
  it's reloaded or another tab makes one. A browser has no lock for this, so if two tabs save within
  a few milliseconds, one's change may be lost.

## The code

It's all in site/src. **rules/** plans the morning in whole seconds: atlas.stet measures the roads,
routes.stet and runs.stet seat the children, and chains.stet, links.stet and fleet.stet share out
the buses. fleet_proof.stet says why no fleet is smaller, and bells_proof.stet and chains_proof.stet
why other bells can be judged without planning again. search.stet looks for better ones: alarms.stet
narrows the windows, and then listing.stet tries every set or advice.stet tries some. shifting.stet
moves them all at once, and typing.stet reads a typed one. **scene/** draws the map, starting from
picture.stet. **state/** has what can change, and **views/** has the markup, where any slider that
changes the town is slider.stet's. The saved town's layout is recorded in saved/, so run
`stet accept` after changing it.

The page uses Stet's look, icons, dialog, toasts, tooltips, shortcuts and gestures, and zoomable's
rules and buttons. It leaves undo, whose steps can't be saved. It leaves zoomable's frame, since
the map has to be drawn again at each zoom and a drag usually belongs to a tool. It also leaves
data_table, since the bells are a few sliders and the schedule is a chart, with nothing to sort or
filter. It leaves range_slider, since a window's end has to be able to push the other along. And it
leaves combobox, since those ends are short lists, which a phone picks from with no keyboard.
