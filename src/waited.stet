// Picks which of a late train's seconds each wait passes on, and remembers them, so that none is
// passed again to a train that still carries it.
import ./causes { Span }
import ./day { Day, late_by }
import ./ranges { Range, are_within, newest_except, seconds_in }

// The wait from the time `from` until `until` stands for these `ranges` of the lateness at `by`.
pub data Pick { from: Int, until: Int, by: Size, lateness: Range, ranges: List<Range> }

pub spec fn Pick.is_sound(self, day: Day) -> Bool {
  @by < day.points.size
    and @lateness.until - @lateness.from <= late_by(day.points[@by])
    and are_within(@ranges, @lateness.from, @lateness.until)
    and seconds_in(@ranges) == @until - @from
}

// Whether the piece has its pick, if it needs one.
pub spec fn has_pick(picks: [Pick], piece: Span) -> Bool {
  if piece.cause is :held(hold) and hold.reason is :late_train {
    any each in picks {
      each.from == piece.from and each.until == piece.until and each.by == hold.by
    }
  }
}

// The allowance and the rulings leave a wait as it was or take all of it, so its pick still fits.
pub fn pick_for(picks: [Pick], piece: Span) -> read Pick {
  proved require piece.cause is :held(hold)
    and hold.reason is :late_train
    and has_pick(picks, piece)

  picks.first_where(
    each => (each.from, each.until) == (piece.from, piece.until) and piece.held_by() == each.by
  ) else panic("its callers prove that there's one")
}

// These of the late train's seconds became the held train's, from its own second `at` on.
data Taken { at: Int, range: Range }

// Here a train is given by its first point.
pub type Waited {
  lost: List<Int>,  // By point, how many seconds its train has lost once it's past there.
  behind: Map<(Size, Size), List<Taken>>,  // By held and late train, in the held one's order.
}

pub fn Waited.new(day: Day) -> Waited {
  var lost = List<Int>()
  for point, here in day.points {
    lost.push(day.newly_lost(point) + if point > here.first { lost[point - 1] } else { 0 })
  }

  Waited { lost, behind: Map() }
}

// Returns the seconds that a train is late by at the time `now`. That's this point's report, or a
// time when it was overdue there.
pub fn Waited.lateness(self, day: Day, point: Size, now: Int) -> Range {
  still_to_lose = day.reported(point) - now
  until = @lost[point] - still_to_lose
  Range { from: until - (now - day.points[point].at.planned), until }
}

// Returns a pick for each `late_train` piece of a train's next loss, as the evidence explains it:
// before rulings, and without moving off. A hold's last second stands for the newest that can be
// passed on.
pub fn Waited.pick(self, day: Day, point: Size, pieces: [Span]) -> List<Pick> {
  proved require every piece in pieces { piece.from < piece.until and piece.is_fair(day, point) }
  claim every each in result { each.is_sound(day) }
  claim every piece in pieces { has_pick(result, piece) }

  var picks = List<Pick>()
  for piece in pieces {
    :held(hold) = piece.cause else continue
    if hold.reason is not :late_train { continue }
    left_out = if hold.relation is :out_of_turn(_) {
      List<Range>()
    } else {
      @already_taken(day, point, hold.by)
    }

    lateness = @lateness(day, hold.by, day.reported(hold.by))
    ranges =
      newest_except(lateness, left_out, skip: hold.until - piece.until, count: piece.seconds())
    picks.push(Pick { from: piece.from, until: piece.until, by: hold.by, lateness, ranges })
  }

  picks
}

// Records all of a loss's picks together, since a train only carries what it lost before that loss.
pub fn Waited.add(edit self, day: Day, point: Size, picks: [Pick]) {
  for pick in picks {
    var at = @lateness(day, point, pick.from).until
    edit taken = @behind.get_or_insert((day.points[point].first, day.points[pick.by].first), [])
    for range in pick.ranges {
      // Joining them keeps the list short for a train that's held all along its run.
      if edit taken.last() is some(last) and last.goes_on_with(at, range) {
        last.range.until = range.until
      } else {
        taken.push(Taken { at, range })
      }

      at += range.seconds()
    }
  }
}

fn Taken.goes_on_with(self, at: Int, range: Range) -> Bool {
  at == @at + @range.seconds() and range.from == @range.until
}

// Returns how much of the lateness that a train brings to its next loss it took from the train of
// `by`.
pub fn Waited.seconds_already_taken(self, day: Day, point: Size, by: Size) -> Int {
  claim result >= 0

  @already_taken(day, point, by).sum(range => range.until - range.from)
}

// Returns the seconds of the train of `by` that another still carries as it comes to its next loss.
fn Waited.already_taken(self, day: Day, point: Size, by: Size) -> List<Range> {
  claim every range in result { range.from < range.until }

  taken = @behind.get((day.points[point].first, day.points[by].first)) else return []
  carried = @lateness(day, point, day.due(point))
  var ranges = List<Range>()
  for each in reverse taken {
    made_up = max(carried.from - each.at, 0)
    if made_up >= each.range.seconds() { break }
    ranges.push(Range { ..each.range, from: each.range.from + made_up })
  }

  ranges
}
