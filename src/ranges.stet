// Ranges of the seconds that a train has lost, which are numbered from its oldest. Its lateness is
// the newest of them, so that's a range too.

// The seconds `from..until`.
pub data Range { from: Int, until: Int }

pub fn Range.seconds(self) -> Int { @until - @from }

pub spec fn seconds_in(ranges: [Range]) -> Int { ranges.sum(range => range.until - range.from) }

// Whether the ranges are part of `from..until`, and go from the oldest, with no second twice.
pub spec fn are_within(ranges: [Range], from: Int, until: Int) -> Bool {
  (every range in ranges { from <= range.from < range.until <= until })
    and every later in 0..ranges.size, earlier in 0..later {
      ranges[earlier].until <= ranges[later].from
    }
}

spec fn are_apart(ranges: [Range], others: [Range]) -> Bool {
  every one in ranges, other in others { min(one.until, other.until) <= max(one.from, other.from) }
}

// Of the seconds of a lateness that aren't `left_out`, returns the `count` that come just before
// the newest `skip`.
pub fn newest_except(
  lateness: Range,
  take left_out: List<Range>,
  skip: Int,
  count: Int,
) -> List<Range> {
  proved require skip >= 0, count >= 0, every each in left_out { each.from < each.until }
  claim are_within(result, lateness.from, lateness.until) and seconds_in(result) == count
  claim are_apart(result, left_out)

  free = all_except(lateness, left_out)
  var too_old = free.sum(range => range.until - range.from) - skip - count
  if too_old < 0 {
    panic("a wait is no longer than the lateness that can be passed on")
  }

  var picked = List<Range>(), wanted = count
  for done, range in free {
    invariant seconds_in(picked) + wanted == count and wanted >= 0 and too_old >= 0
    invariant too_old + wanted <= seconds_in(free[done..])
    invariant every each in picked, later in done..free.size { each.until <= free[later].from }

    from = min(range.from + too_old, range.until)
    until = min(from + wanted, range.until)
    too_old -= from - range.from
    wanted -= until - from
    if from < until { picked.push(Range { from, until }) }
  }

  picked
}

// Those that are `left_out` may overlap, and may be newer or older than any of the lateness.
fn all_except(lateness: Range, take left_out: List<Range>) -> List<Range> {
  proved require every each in left_out { each.from < each.until }
  claim are_within(result, lateness.from, lateness.until) and are_apart(result, old left_out)

  left_out.sort_by_int(each => each.from)
  var free = List<Range>(), from = lateness.from
  for done, each in left_out {
    invariant from >= lateness.from
      and are_within(free, lateness.from, lateness.until)
      and are_apart(free, left_out)
    invariant every range in free { range.until <= from }
    invariant every seen in left_out[..done] { seen.until <= from }

    until = min(each.from, lateness.until)
    if from < until { free.push(Range { from, until }) }
    from = max(from, each.until)
  }

  if from < lateness.until { free.push(Range { from, until: lateness.until }) }
  free
}

// Removes and returns as much of the last range as is from `since` on, if any is.
pub fn take_newest(edit ranges: List<Range>, since: Int) -> Range? {
  last = try ranges.last()
  if last.until <= since { return none }
  if last.from >= since { return ranges.pop() }
  ranges[ranges.size - 1].until = since
  Range { from: since, until: last.until }
}
