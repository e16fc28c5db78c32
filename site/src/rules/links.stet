// Links as many runs as possible to a next run for the same bus. Each link saves one bus.
//
// Runs are numbers here, and `followers[a]` lists the runs that a bus has time to reach after run
// a. This is a maximum bipartite matching, found by augmenting paths.

// `next[a]` is b just when `previous[b]` is a, so no run has two links on either side.
pub data Links { next: List<Size?>, previous: List<Size?> }

// Runs are numbered in the order that they start, so a follower always has a higher number.
pub spec fn go_forward(followers: [List<Size>]) -> Bool {
  every a in 0..followers.size {
    every b in followers[a] { a < b < followers.size }
  }
}

pub spec fn Links.fit(self, followers: [List<Size>]) -> Bool {
  count = followers.size
  @next.size == count
    and @previous.size == count
    and every a in 0..count {
      if @next[a] is some(b) { b < count and followers[a].has(b) and @previous[b] == a }
    }
    and every b in 0..count {
      if @previous[b] is some(a) { a < count and @next[a] == b }
    }
}

// `is_tried` marks the runs that a search looked at without finding room for another link. Each of
// them has a link already, and the run that it follows has nowhere else to go either.
pub spec fn Links.are_stuck(self, followers: [List<Size>], is_tried: [Bool]) -> Bool {
  is_tried.size == followers.size and every b in 0..followers.size {
    if is_tried[b] { @is_dead_end(followers, is_tried, b) }
  }
}

spec fn Links.is_dead_end(self, followers: [List<Size>], is_tried: [Bool], b: Int) -> Bool {
  @previous.get(b) is some(some(a)) and has_tried_all(followers, is_tried, a)
}

pub spec fn has_tried_all(followers: [List<Size>], is_tried: [Bool], a: Int) -> Bool {
  followers.get(a) is some(options) and every b in options { is_tried.get(b) == true }
}

spec fn gaps(previous: [Size?]) -> Int { previous.count(link => link is none) }

// Also returns the marks of the last search, which are the evidence that no more links can be made.
pub fn link_most(followers: [List<Size>]) -> (Links, List<Bool>) {
  proved require go_forward(followers)
  claim result.0.fit(followers) and result.0.are_stuck(followers, result.1)
  claim every a in 0..followers.size {
    result.0.next[a] is not none or has_tried_all(followers, result.1, a)
  }

  count = followers.size
  var links = Links { next: List.filled(count, none), previous: List.filled(count, none) }
  loop {
    decreases gaps(links.previous)

    spec gaps_before = gaps(links.previous)
    var is_tried = List.filled(count, false), has_gained = false
    for a in 0..count {
      invariant gaps(links.previous) + Int(has_gained) <= gaps_before
      invariant has_gained or links.are_stuck(followers, is_tried)

      if links.next[a] is none and links.find_next(a, followers, edit is_tried) {
        has_gained = true
      }
    }

    if not has_gained { return (links, is_tried) }
  }
}

// Finds a next run for `a`. It may take one from another run, if that can find a new one in turn.
fn Links.find_next(edit self, a: Size, followers: [List<Size>], edit is_tried: List<Bool>) -> Bool {
  proved require go_forward(followers) and @fit(followers) and is_tried.size == followers.size
  proved require a < followers.size and @next[a] is none
  decreases is_tried.count(tried => not tried)
  claim is_tried.count(tried => not tried) <= (old is_tried).count(tried => not tried)
  claim @fit(followers) and is_tried.size == followers.size
  claim every b in 0..followers.size { is_tried[b] or not (old is_tried)[b] }
  claim gaps(@previous) == gaps(old @previous) - Int(result)
  claim result or (self == old self and has_tried_all(followers, is_tried, a))
  claim result or every b in 0..followers.size {
    if is_tried[b] { (old is_tried)[b] or @is_dead_end(followers, is_tried, b) }
  }

  for b in followers[a] {
    invariant self == old self and is_tried.size == followers.size

    // Every run that this search has marked so far is a dead end.
    invariant every c in 0..followers.size {
      if (old is_tried)[c] {
        is_tried[c]
      } else {
        not is_tried[c] or @is_dead_end(followers, is_tried, c)
      }
    }

    if is_tried[b] { continue }
    is_tried[b] = true
    rival = @previous[b]
    @hand_over(b, rival, a)
    displaced = rival else return true
    if @find_next(displaced, followers, edit is_tried) { return true }
    @hand_over(b, a, displaced)
  }

  false
}

fn Links.hand_over(edit self, run: Size, from: Size?, to: Size) {
  if from is some(loser) { @next[loser] = none }
  @next[to] = run
  @previous[run] = to
}
