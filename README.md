# Three Bells, One Bus

A town's school morning, drawn by WebGPU. If every school starts at eight, the first town needs 27
buses. Stagger the bells and one bus can make several runs, so 11 will do, and you can get it lower.
The buses leave yellow loops through the dawn, the spare ones drive back to the depot, and each
neighborhood is the color of the sky that its children wake to.

- **Turn a school's clock** to change its bell, or let the page look for better bells.
- **Build.** Place and move schools, lay and erase roads, and add homes. Each new town has a hamlet
  that's still waiting for its road. Every change is planned at once, and can be undone.
- **Look closer.** Point at a house to read about its child's morning, press a bus to follow it, or
  scrub through the schedule under the map. Drag and scroll to move about. `?` lists the keys.

To run it:

    stet run      # serves it at http://127.0.0.1:8080, for a browser that has WebGPU
    stet prove    # proves the rules
    stet test     # needs Chromium, and takes a few minutes

## The rules

These are **proved** of every plan, for any roads, homes, schools and bells. They're the claims on
`Plan`, in site/src/rules/plan.stet.

- A child who has any road to a school for their age has exactly one seat, on a run from their own
  corner to the nearest such school. A child with no road has none.
- Every run reaches its school at least five minutes before the bell. It carries at most 20
  children, and has time to drive from stop to stop and for each of them to board.
- Nobody rides longer than the ride limit, except a child whose direct drive is already longer than
  that. That child rides at most five minutes more than the direct drive.
- Every run has exactly one bus. A bus goes on to another run only if it has time to unload and
  drive there.
- No smaller fleet could drive those runs under that rule.
- The driving times are those of the shortest ways along the roads, at 45 seconds a block.

It's also proved that planning never loops forever, and that placing or moving a school never loses
a child or changes one's age. That planning never panics is only tested.

These are **only tested**:

- That the picture, the schedule and the panel's figures match the plan, including when each child
  wakes and how many buses eight o'clock would take. The tests look in the picture for each kind of
  thing, and check that each bus is at each stop on time.
- What the tools do, and how new towns are made.
- The search for better bells, which may miss the best ones.

The runs themselves are chosen greedily, so other runs might need fewer buses. Nothing checks how
the bells sound, and the page has only been run on Chromium's software GPU.

## What the brief left open

- "Limited ride times" and "a seat for every child" can conflict. The seat wins, as above.
- A bus that has no road from the depot spends the night at its first school.
- A child wakes 45 minutes before boarding. The shading is the mean for the houses nearby.
- The district owns the buses that eight o'clock would take, and those it doesn't need are spare.
- Bells are from 7:00 to 9:30, in steps of five minutes. A town can have nine schools.
- Families on a new school's site move to the nearest empty corner, on a road if there is one.
- Nothing is saved, so a reload starts again from the first town.

## The code

It's all in site/src. **rules/** plans the morning in whole seconds: atlas.stet measures the roads,
routes.stet and runs.stet seat the children, and chains.stet, links.stet and fleet.stet share out
the buses. fleet_proof.stet says why no fleet is smaller. **scene/** draws the map, starting from
picture.stet. **state/** has what can change, and **views/** has the markup.

The page uses Stet's look, icons, dialog, toasts, tooltips, shortcuts, undo and gestures, and
zoomable's rules and buttons. It leaves zoomable's frame, since the map has to be drawn again at each
zoom and a drag usually belongs to a tool. It also leaves data_table, since the bells are a few
sliders and the schedule is a chart, with nothing to sort or filter.
