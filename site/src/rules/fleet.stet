// Shares out the runs among as few buses as possible.
import ./links { Links, go_forward, has_tried_all }

part fleet_proof

// The runs that one bus drives, in order.
pub type Duty = List<Size>

// Every run is in exactly one duty, and each run in a duty can follow the one before it.
pub spec fn covers(duties: [Duty], followers: [List<Size>]) -> Bool {
  has_each_once(duties, followers.size) and every duty in duties { can_be_driven(duty, followers) }
}

pub spec fn has_each_once(duties: [Duty], run_count: Int) -> Bool {
  every duty in duties {
    every run in duty { run < run_count }
  } and every run in 0..run_count { duties.sum(duty => duty.count(other => other == run)) == 1 }
}

pub spec fn can_be_driven(duty: [Size], followers: [List<Size>]) -> Bool {
  every k in 1..duty.size {
    followers.get(duty[k - 1]) is some(options) and options.has(duty[k])
  }
}

pub fn smallest(followers: [List<Size>]) -> List<Duty> {
  proved require go_forward(followers)
  claim covers(result, followers)
  claim every duty in result { not duty.is_empty() }
  claim every rival: List<Duty> {
    if covers(rival, followers) { result.size <= rival.size }
  }

  (linked, is_tried) = links.link_most(followers)
  duties = follow(linked, followers)
  proof none_is_smaller(duties, Evidence { followers, linked, is_tried })
  duties
}

spec fn is_linked(duty: [Size], linked: Links) -> Bool {
  duty.first() is some(first)
    and linked.previous.get(first) is some(none)
    and every k in 1..duty.size { linked.next.get(duty[k - 1]) == some(some(duty[k])) }
}

// Strings the links together. A run with no link before it starts a new duty.
fn follow(linked: Links, followers: [List<Size>]) -> List<Duty> {
  proved require go_forward(followers) and linked.fit(followers)
  claim has_each_once(result, followers.size)
  claim every duty in result {
    is_linked(duty, linked) and linked.next[duty[duty.size - 1]] is none
  }

  var duties = List<Duty>(), bus_of = List<Size>()
  for run in 0..followers.size {
    invariant bus_of.size == run and has_each_once(duties, run)
    invariant every bus, duty in duties {
      is_linked(duty, linked)
        and bus_of[duty[duty.size - 1]] == bus
        and if linked.next[duty[duty.size - 1]] is some(next) { next >= run }
    }

    invariant every done in 0..run {
      bus_of[done] < duties.size
        and if linked.next[done] is some(next) and next >= run {
          duties[bus_of[done]].last() == done
        }
    }

    if linked.previous[run] is some(before) {
      bus_of.push(bus_of[before])
      duties[bus_of[before]].push(run)
    } else {
      bus_of.push(duties.size)
      duties.push([run])
    }
  }

  duties
}
