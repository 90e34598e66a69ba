// Picks the seconds of a late train's lateness that a wait passes on. A second's age is how many
// that train has lost since, so the newest is 0.

// The seconds whose ages are `from..until`.
pub data Ages { from: Int, until: Int }

pub spec fn seconds_in(runs: [Ages]) -> Int { runs.sum(run => run.until - run.from) }

// Whether the runs are part of a lateness of `late`, and go from the newest, with no second twice.
pub spec fn go_back_within(runs: [Ages], late: Int) -> Bool {
  (every run in runs { 0 <= run.from < run.until <= late })
    and every later in 0..runs.size, earlier in 0..later { runs[earlier].until <= runs[later].from }
}

spec fn leave_out(runs: [Ages], carried: [Ages]) -> Bool {
  every run in runs, each in carried { min(run.until, each.until) <= max(run.from, each.from) }
}

// Goes back through a lateness of `late`, leaving out the seconds that are `carried`. It passes
// over `skip` of the others, and returns the next `count`.
pub fn newest_except(late: Int, take carried: List<Ages>, skip: Int, count: Int) -> List<Ages> {
  proved require skip >= 0, count >= 0, every each in carried { each.from < each.until }
  claim go_back_within(result, late) and seconds_in(result) == count
  claim leave_out(result, carried)

  free = all_except(late, carried)
  var picked = List<Ages>(), to_skip = skip, wanted = count
  for done, run in free {
    invariant seconds_in(picked) + wanted == count and wanted >= 0 and to_skip >= 0
    invariant every each in picked, later in done..free.size { each.until <= free[later].from }

    from = min(run.from + to_skip, run.until)
    until = min(from + wanted, run.until)
    to_skip -= from - run.from
    wanted -= until - from
    if from < until { picked.push(Ages { from, until }) }
  }

  if wanted > 0 {
    panic("a wait is no longer than the lateness that can be passed on")
  }

  picked
}

// What's `carried` may overlap, and may be newer or older than any of the lateness.
fn all_except(late: Int, take carried: List<Ages>) -> List<Ages> {
  proved require every each in carried { each.from < each.until }
  claim go_back_within(result, late) and leave_out(result, old carried)

  carried.sort_by_int(each => each.from)
  var free = List<Ages>(), from = 0
  for done, each in carried {
    invariant from >= 0 and go_back_within(free, late) and leave_out(free, carried)
    invariant every run in free { run.until <= from }
    invariant every seen in carried[..done] { seen.until <= from }

    until = min(each.from, late)
    if from < until { free.push(Ages { from, until }) }
    from = max(from, each.until)
  }

  if from < late { free.push(Ages { from, until: late }) }
  free
}
