# Reviews

## 2027-01-09, of 611f2f5

Two bugs, both in the panel's controls. No wrong plan, figure or panic was found. Each case starts
from the first town, in a browser that has saved nothing. Corners are (column, row), counted from 0
at the north-west.

### Bugs, worst first

**1. Typing a school's latest bell loosens its earliest, and moves its bell.**

- Input: set Alder's earliest bell to 8:30. Tab to its latest bell, and type `8:45` without opening
  the list.
- Right: the window is 8:30 to 8:45 and the bell stays at 8:30, for 19 buses, as when 8:45 is
  picked in one go. README.md has one end move the other only when it's moved past it, and a bell
  move only when it's left outside. The limits ticket says that limits can be set by keyboard.
- Seen: the window is **8:00** to 8:45 and the bell is **8:00**, for 16 buses. The district's "no
  earlier than 8:30" is gone, with no message. It also makes three steps, so one Undo gives 8:00 to
  8:40.
- It happens with an open window too. Typing `8:45` as Dogwood's latest bell moves its bell from
  8:35 to 8:00, and the fleet from 11 to 12.

**2. If a touch on a slider is interrupted, the change is shown but isn't saved.**

- Input: on a touch screen of 390 by 800, drag Alder's slider to 8:25, and have the browser cancel
  the touch, as an incoming call would (`touchCancel`, in Chromium's protocol). Wait five seconds,
  and reload.
- Right: either the drag is taken back, or it's kept as a step. README.md says that every change can
  be undone, that a reload keeps the town, and that tabs share it.
- Seen: the panel goes on showing 8:25 and 19 buses, but Undo is disabled, and a second tab has 7:30
  and 11. After the reload, Alder is back at 7:30. Ride limit loses its change in the same way.

### For the owner to decide

- **Scrolling a phone's panel can move a bell.** A swipe down that began on Elm's slider scrolled
  the page, and also set Elm from 8:35 to 7:15, for 13 buses. That was saved, and can be undone.
- **"The nearest empty corner" isn't the nearest by road.** A school at (1, 12) sends the families
  there to (1, 7), which is 17 blocks' drive away, though there's an empty corner 6 blocks' drive
  away. The claim counts blocks across the map, and README.md now says so.
- **Two tabs that save at the same moment lose a change,** as README.md warns. With Hold Alder and
  Hold Elm timed to the same millisecond, one was lost in all five tries, with no message and no
  step to undo. Presses a tenth of a second apart were all kept.
- **A school at the east edge has its label cut off.** At 1000 by 640, one at (21, 1) shows part of
  its name's first letter, and no time.
- **A phone on its side has little room for the map.** At 844 by 390 it's 142 pixels high, and the
  caption covers Birch and Fir.

### What was tried

The built site was run in Chromium, with its software GPU and emulated touch.

- The panel's figures for 60 random towns, of up to 1,100 children and nine schools, matched a
  separate model's. In 55 of them the model tried every set of bells, and the search's "fewest" was
  right and within the limits.
- 300 new towns had nothing on top of anything else, and only the hamlet's six children had no seat.
  In eight, searching three more times found no smaller fleet than the first search had.
- In towns with every lot filled, a change with 20 steps saved took under 0.3 s, and the longest
  search took 34 s. One road winding through the whole town was planned and drawn, and a town with
  no roads or children gave no error.
- Full storage, reloads, Back after another tab's change, searches in two tabs at once, a slider
  dragged during a search or past its window, and a drag let go outside the map all kept the town.
- Building, erasing and undoing it all, a tenth school, and shortcuts with Help open did no harm.
