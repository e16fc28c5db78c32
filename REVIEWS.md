# Reviews

## 2027-01-09, of 611f2f5

Two bugs, both in the panel's controls. No wrong plan, figure or panic was found. Each case starts
from the first town, in a browser that has saved nothing. Corners are (column, row), counted from 0
at the north-west.

### Bugs, worst first

**1. Typing a school's latest bell loosens its earliest, and moves its bell.**

- Input: set Alder's earliest bell to 8:30. Tab to its latest bell, and type `8:45` without opening
  the list.
- Right: the window is 8:30 to 8:45 and the bell stays at 8:30, for 19 buses, as when 8:45 is
  picked in one go. README.md has one end move the other only when it's moved past it, and a bell
  move only when it's left outside. The limits ticket says that limits can be set by keyboard.
- Seen: the window is **8:00** to 8:45 and the bell is **8:00**, for 16 buses. The district's "no
  earlier than 8:30" is gone, with no message. It also makes three steps, so one Undo gives 8:00 to
  8:40.
- It happens with an open window too. Typing `8:45` as Dogwood's latest bell moves its bell from
  8:35 to 8:00, and the fleet from 11 to 12.

**2. If a touch on a slider is interrupted, the change is shown but isn't saved.**

- Input: on a touch screen of 390 by 800, drag Alder's slider to 8:25, and have the browser cancel
  the touch, as an incoming call would (`touchCancel`, in Chromium's protocol). Wait five seconds,
  and reload.
- Right: either the drag is taken back, or it's kept as a step. README.md says that every change can
  be undone, that a reload keeps the town, and that tabs share it.
- Seen: the panel goes on showing 8:25 and 19 buses, but Undo is disabled, and a second tab has 7:30
  and 11. After the reload, Alder is back at 7:30. Ride limit loses its change in the same way.

### For the owner to decide

- **Scrolling a phone's panel can move a bell.** A swipe down that began on Elm's slider scrolled
  the page, and also set Elm from 8:35 to 7:15, for 13 buses. That was saved, and can be undone.
- **"The nearest empty corner" isn't the nearest by road.** A school at (1, 12) sends the families
  there to (1, 7), which is 17 blocks' drive away, though there's an empty corner 6 blocks' drive
  away. The claim counts blocks across the map, and README.md now says so.
- **Two tabs that save at the same moment lose a change,** as README.md warns. With Hold Alder and
  Hold Elm timed to the same millisecond, one was lost in all five tries, with no message and no
  step to undo. Presses a tenth of a second apart were all kept.
- **A school at the east edge has its label cut off.** At 1000 by 640, one at (21, 1) shows part of
  its name's first letter, and no time.
- **A phone on its side has little room for the map.** At 844 by 390 it's 142 pixels high, and the
  caption covers Birch and Fir.

### What was tried

The built site was run in Chromium, with its software GPU and emulated touch.

- The panel's figures for 60 random towns, of up to 1,100 children and nine schools, matched a
  separate model's. In 55 of them the model tried every set of bells, and the search's "fewest" was
  right and within the limits.
- 300 new towns had nothing on top of anything else, and only the hamlet's six children had no seat.
  In eight, searching three more times found no smaller fleet than the first search had.
- In towns with every lot filled, a change with 20 steps saved took under 0.3 s, and the longest
  search took 34 s. One road winding through the whole town was planned and drawn, and a town with
  no roads or children gave no error.
- Full storage, reloads, Back after another tab's change, searches in two tabs at once, a slider
  dragged during a search or past its window, and a drag let go outside the map all kept the town.
- Building, erasing and undoing it all, a tenth school, and shortcuts with Help open did no harm.

## 2027-01-09, of 8ed5852

A second look, at the map, the captions, Help, the sound and the browser around them. The code is
the same as above, so those two bugs are still open. There are three more, all small. No wrong plan,
figure or panic was found. Cases start, and corners are counted, as above.

### Bugs, worst first

**1. With no WebGPU, a swipe on the empty map changes the town.**

- Input: open the page on a touch screen of 390 by 800, in a browser that has no WebGPU
  (`navigator.gpu` was deleted). The map is empty but for "The map needs a browser that has WebGPU."
  Swipe straight up from 240 pixels across and 234 down, to 119 down, as if to scroll to the panel.
- Right: the town stays as it is, since there's no clock or school on screen to take hold of.
- Seen: Dogwood's bell goes from 8:35 to **8:50**, with no message, and is still that after a
  reload. The bells are below the foot of the screen, and the page doesn't scroll. Undo is enabled.

**2. The zoom-in button covers part of a child's caption.**

- Input: in a window of 1100 by 800, set Ride limit to 10, and point at the south-east house at
  corner (3, 1).
- Right: the whole caption can be read, and ends "Even the direct drive takes 14 min."
- Seen: it ends "takes 14", and "min." is under the + button. At 1024 by 768, the button is over
  "drive". On an upright tablet of 820 by 1180, with the ride limit left at 30, it cuts off the foot
  of the 30 in "rides 30 min". That house's caption was clear at widths from 1140 to 1300.

**3. Help opens at its end, when it's taller than the window.**

- Input: on a phone of 390 by 800, press Help.
- Right: it opens at its heading, "How it works".
- Seen: it's scrolled 654 pixels down, to the middle of a sentence about windows. The heading and
  the five paragraphs that explain the map are out of sight, and the lower half of the screen is
  about keys. In a laptop's window of 1366 by 650, the heading and two paragraphs are out of sight.

### For the owner to decide

- **One held arrow key can use up all 20 saved steps.** Press All at eight, and New town. Hold the
  right arrow on Alder's slider until it's at 9:30, and reload. That made 24 steps, where a drag
  makes one, so Undo stops at 7:50 in the new town, and the town before it is gone for good.
- **The eraser works where it can't be seen.** At the closest zoom, a drag that ran off the map's
  west edge and across the panel erased some road, and three homes at (6, 7) and (7, 7), all out of
  view. It's one step to undo.
- **By touch, a child's caption lasts only while the finger is down,** even with Look. After a tap,
  it tells of the bus, with no waking or boarding time. After a tap on a house with no road, it goes
  back to the tool's hint.
- **A saved town that can't be read is set aside without a word.** With the save cut short by hand,
  the page opened on the first town with no message. The text is kept, but the page can't reach it.
- **A school in the top row can lose the top of its clock.** At 1300 by 800, the clocks of schools
  at (1, 0) to (5, 0) run off the map's edge.

### What was tried

The built site was run in Chromium, with its software GPU and emulated touch.

- 1,825 random gestures by mouse, touch and the keyboard's ring, with every tool, among searches,
  zooms and reloads. After each, the panel's bells, limits and count of children matched the save.
  Each of the 541 changes was one step, and no pinch or Escape left a change behind.
- All 3,301 houses' captions in six plans, against a separate measure of the roads: the school, the
  ride, the direct drive and the times. Each bus's caption agreed with its children's, and with
  where its bars end in the schedule.
- One winding road with 912 children and nine schools, whose first alarm is 2:20. The schedule and
  the clock took it in, and a search ended in 8 s.
- A town saved by the page from before limits opened with its steps. A tab left open on that page
  couldn't save over the new limits, and said that it hadn't saved. So did a browser with storage
  blocked, where Undo and the search still worked. Undo went back 200 changes with a second tab open.
- Losing the GPU, shrinking the window while zoomed in, and 1,000 changes in a row did no harm, and
  memory stayed level. The sliders stayed put with nine schools, at five widths from 320 to 1300.
- The sound was measured, but not listened to. Each school rang once as the morning reached its
  bell, and six at once didn't clip.
