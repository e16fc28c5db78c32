// A town, with the ones that Undo and Redo lead to.
import ./town { Town }

// Both lists are in the order that their towns were made.
pub data History { earlier: List<Town> = [], town: Town, later: List<Town> = [] }

spec fn History.line(self) -> [Town] { @earlier + [@town] + @later }

// Makes a change as one step, and keeps the latest 200.
pub fn History.record(edit self, take town: Town) {
  spec past = old @earlier + [old @town]
  claim identical(@town, town) and @later.is_empty()
  claim identical(@earlier, past[max(past.size - 200, 0)..])

  @earlier.push(replace(edit @town, town))
  @earlier.remove_range(0, max(@earlier.size - 200, 0))
  @later.clear()
}

pub fn History.undo(edit self) {
  claim identical(@line(), old @line())
  claim @earlier.size == max(old @earlier.size - 1, 0)

  before = @earlier.pop() else return
  @later.insert(0, replace(edit @town, before))
}

pub fn History.redo(edit self) {
  claim identical(@line(), old @line())
  claim @later.size == max(old @later.size - 1, 0)

  if not @later.is_empty() { @earlier.push(replace(edit @town, @later.remove(0))) }
}

// What the browser keeps if it has room: the town, and the nearest 20 steps each way.
pub fn History.to_keep(self) -> History {
  claim identical(result.town, @town)
  claim result.earlier.size == min(@earlier.size, 20) and result.later.size == min(@later.size, 20)
  claim identical(result.earlier, @earlier[@earlier.size - result.earlier.size..])
  claim identical(result.later, @later[..result.later.size])

  History {
    earlier: @earlier[max(@earlier.size - 20, 0)..],
    town: @town,
    later: @later[..min(@later.size, 20)],
  }
}

// Returns false if there's no step left. Steps to redo go last, and from the far end, since Redo
// couldn't cross a gap.
pub fn History.forget_a_step(edit self) -> Bool {
  claim identical(@town, old @town)
  claim result == (old @line().size > 1) and @line().size == old @line().size - Int(result)
  claim identical(
    @line(),
    if old @earlier.is_empty() { (old @line())[..@line().size] } else { (old @line())[1..] },
  )

  if @earlier.is_empty() { return @later.pop() is not none }
  _ = @earlier.remove(0)
  true
}
