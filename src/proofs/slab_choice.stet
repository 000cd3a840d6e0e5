// Why no choice beats the one that's made.
part of slab_choice

spec data Problem { yields: List<Size>, stride: Stride, wanted: Quantity }

// The most that this many picks yield from a position on, by trying each with a pick and without.
spec fn reach(problem: Problem, at: Int, count: Int) -> Int {
  decreases max(problem.yields.size - at, 0)
  claim 0 <= result <= problem.wanted

  if count <= 0 or not (0 <= at < problem.yields.size) { return 0 }
  with_pick = problem.yields[at] + reach(problem, at + problem.stride, count - 1)
  max(reach(problem, at + 1, count), min(with_pick, problem.wanted))
}

spec fn is_reach(numbers: [u16], problem: Problem, count: Int) -> Bool {
  numbers.size == problem.yields.size + problem.stride
    and every at in 0..numbers.size { numbers[at] == reach(problem, at, count) }
}

// Whether no position after these picks and before `end` would have done for the next one.
spec fn skips_nothing(problem: Problem, picks: [Pick], end: Int, target: Int, count: Int) -> Bool {
  start = if picks.last() is some(last) { last.at + problem.stride } else { 0 }
  every at in start..min(end, problem.yields.size) {
    problem.yields[at] + reach(problem, at + problem.stride, count - picks.size - 1)
      < target - sum_of(picks)
  }
}

proof fn more_picks_wouldnt_help(problem: Problem, enough: Int, at: Int, count: Int) {
  require enough >= 0, at >= 0
  require every start in 0..problem.yields.size {
    reach(problem, start, enough + 1) == reach(problem, start, enough)
  }

  claim reach(problem, at, count) <= reach(problem, at, enough)
  decreases max(problem.yields.size - at, 0)

  if at < problem.yields.size {
    more_picks_wouldnt_help(problem, enough, at + 1, count)
    more_picks_wouldnt_help(problem, enough, at + problem.stride, count - 1)
  }
}

proof fn no_choice_reaches_further(problem: Problem, picks: [Pick], at: Int) {
  require is_choice(picks, problem.yields, problem.stride, problem.wanted)
  require at >= 0, every pick in picks { pick.at >= at }
  claim min(sum_of(picks), problem.wanted) <= reach(problem, at, picks.size)
  decreases max(problem.yields.size - at, 0)

  first = picks.first() else return
  if first.at == at {
    no_choice_reaches_further(problem, picks[1..], at + problem.stride)
  } else {
    no_choice_reaches_further(problem, picks, at + 1)
  }
}

proof fn none_is_earlier(problem: Problem, picks: [Pick], rival: [Pick], target: Int) {
  require is_choice(rival, problem.yields, problem.stride, problem.wanted), rival.size == picks.size
  require sum_of(picks) == target <= min(sum_of(rival), problem.wanted)
  require every pick in picks { pick.count > 0 and pick.at < problem.yields.size }
  require every place in 0..picks.size - 1 { picks[place].count == problem.yields[picks[place].at] }
  require every place in 0..picks.size {
    skips_nothing(problem, picks[..place], picks[place].at, target, picks.size)
  }

  claim is_no_later(picks, rival)

  prove every place in 0..picks.size {
    if every same in 0..place { picks[same].at == rival[same].at } {
      picks[place].at <= rival[place].at
    }
  } by {
    prove sum_of(picks[..place]) + picks[place].count <= target
    prove every same in 0..place { rival[same].count <= picks[same].count }
    no_choice_reaches_further(problem, rival[place + 1..], rival[place].at + problem.stride)
  }
}
