// Why no fleet is smaller. The last search for links gives each run a weight of -1, 0 or 1. No duty
// that can be driven weighs more than 1, so every fleet has at least as many buses as all the runs
// weigh together. Each duty that was found weighs exactly 1, so that fleet has just that many.
part of fleet

spec data Evidence { followers: List<List<Size>>, linked: Links, is_tried: List<Bool> }

spec fn Evidence.is_complete(self) -> Bool {
  @linked.fit(@followers)
    and @linked.are_stuck(@followers, @is_tried)
    and every run in 0..@followers.size {
      @linked.next[run] is not none or has_tried_all(@followers, @is_tried, run)
    }
}

// Whether a run has no link after it, or has one that the search tried to move.
spec fn Evidence.is_loose(self, run: Int) -> Bool {
  if @linked.next.get(run) is some(some(next)) { @is_tried.get(next) == true }
}

spec fn Evidence.weights(self) -> List<Int> {
  range_list(0, @followers.size).map(run => Int(@is_loose(run)) - Int(@is_tried.get(run) == true))
}

// The weight of those runs in a duty whose numbers are below `end`.
spec fn weigh(duty: [Size], weights: [Int], end: Int) -> Int {
  duty.sum(run => if run < end { weights.get(run) else 0 } else { 0 })
}

proof fn none_is_smaller(duties: [Duty], evidence: Evidence) {
  require evidence.is_complete() and has_each_once(duties, evidence.followers.size)
  require every duty in duties {
    is_linked(duty, evidence.linked) and evidence.linked.next[duty[duty.size - 1]] is none
  }

  claim every rival: List<Duty> {
    if covers(rival, evidence.followers) { duties.size <= rival.size }
  }

  weights = evidence.weights()
  prove every duty in duties { weigh(duty, weights, weights.size) == 1 } by {
    weight_if_linked(duty, evidence)
  }

  weights_add_up(duties, weights, weights.size)

  // The fleet that was found has as many buses as the runs weigh.
  prove duties.size == weights.sum()
  prove every rival: List<Duty> {
    if covers(rival, evidence.followers) { weights.sum() <= rival.size }
  } by {
    needs_a_bus_for_each_weight(rival, evidence)
  }
}

proof fn needs_a_bus_for_each_weight(duties: [Duty], evidence: Evidence) {
  require evidence.is_complete() and covers(duties, evidence.followers)
  claim evidence.weights().sum() <= duties.size

  weights = evidence.weights()
  prove every duty in duties { weigh(duty, weights, weights.size) <= 1 } by {
    weight_if_driven(duty, evidence)
  }

  weights_add_up(duties, weights, weights.size)
}

proof fn weight_if_driven(duty: [Size], evidence: Evidence) {
  require evidence.is_complete() and can_be_driven(duty, evidence.followers)
  require every run in duty { run < evidence.followers.size }
  claim weigh(duty, evidence.weights(), evidence.followers.size)
    <= Int(duty.last() is some(last) and evidence.is_loose(last))
  decreases duty.size

  if duty.size > 0 { weight_if_driven(duty[..duty.size - 1], evidence) }
}

proof fn weight_if_linked(duty: [Size], evidence: Evidence) {
  require evidence.is_complete() and is_linked(duty, evidence.linked)
  require every run in duty { run < evidence.followers.size }
  claim weigh(duty, evidence.weights(), evidence.followers.size)
    == Int(evidence.is_loose(duty[duty.size - 1]))
  decreases duty.size

  if duty.size > 1 { weight_if_linked(duty[..duty.size - 1], evidence) }
}

// However the runs are shared out, the duties together weigh what the runs do.
proof fn weights_add_up(duties: [Duty], weights: [Int], end: Int) {
  require has_each_once(duties, weights.size) and 0 <= end <= weights.size
  claim duties.sum(duty => weigh(duty, weights, end)) == weights[..end].sum()
  decreases end

  if end > 0 {
    weights_add_up(duties, weights, end - 1)
    one_more_run(duties, weights, end - 1)
  }
}

proof fn one_more_run(duties: [Duty], weights: [Int], run: Int) {
  require 0 <= run < weights.size
  claim duties.sum(duty => weigh(duty, weights, run + 1))
    == duties.sum(duty => weigh(duty, weights, run))
      + weights[run] * duties.sum(duty => duty.count(other => other == run))
  decreases duties.size

  if duties.last() is some(duty) {
    one_more_run(duties[..duties.size - 1], weights, run)
    one_more_in_duty(duty, weights, run)
  }
}

proof fn one_more_in_duty(duty: [Size], weights: [Int], run: Int) {
  require 0 <= run < weights.size
  claim weigh(duty, weights, run + 1)
    == weigh(duty, weights, run) + weights[run] * duty.count(other => other == run)
}

pub proof fn a_run_has_one_bus(duties: [Duty], run_count: Int, run: Int, one: Size, other: Size) {
  require has_each_once(duties, run_count) and 0 <= run < run_count
  require one < duties.size and other < duties.size
  require duties[one].any(number => number == run) and duties[other].any(number => number == run)
  claim one == other

  prove duties.sum(duty => duty.count(number => number == run)) == 1
}
