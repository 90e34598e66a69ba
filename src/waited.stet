// Which seconds of which late trains each train has taken on, so that none is passed to it again.
import ./ages { Ages, go_back_within, newest_except, seconds_in }
import ./causes { Span }
import ./day { Day, late_by }
import ./holds { Hold }

// The late train's seconds `from..until` became the held train's, from its second `at` on.
data Passed { at: Int, from: Int, until: Int }

// Here a train is given by its first point, and its lost seconds are numbered from the oldest.
pub type Waited {
  lost: List<Int>,  // By point, how many its train has once it's past there.
  behind: Map<(Size, Size), List<Passed>>,  // By held and late train, in the held one's order.
}

pub fn Waited.new(day: Day) -> Waited {
  var lost = List<Int>()
  for point, here in day.points {
    lost.push(day.newly_lost(point) + if point > here.first { lost[point - 1] } else { 0 })
  }

  Waited { lost, behind: Map() }
}

// Adds a train's next loss, as the evidence explains it: before rulings, and without moving off.
pub fn Waited.add(edit self, day: Day, point: Size, pieces: [Span]) {
  for piece in pieces {
    :held(hold) = piece.cause else continue
    if hold.reason is not :late_train { continue }
    runs = @passed_on(day, point, piece, hold)
    edit waits = @behind.get_or_insert((day.points[point].first, day.points[hold.by].first), [])
    var at = @lost[point] - (day.reported(point) - piece.from)
    for run in reverse runs {
      (from, until) = (@lost[hold.by] - run.until, @lost[hold.by] - run.from)
      if edit waits.last() is some(last)
          and last.until == from
          and last.at - last.from == at - from {
        last.until = until  // This keeps the list short for a train that's held all along its run.
      } else {
        waits.push(Passed { at, from, until })
      }

      at += until - from
    }
  }
}

// Returns the seconds of the late train's lateness that a piece of its hold stands for. The hold's
// last second stands for the newest that can be passed on.
pub fn Waited.passed_on(self, day: Day, point: Size, piece: Span, hold: Hold) -> List<Ages> {
  require piece.from <= piece.until <= hold.until
  claim go_back_within(result, late_by(day.points[hold.by]))
  claim seconds_in(result) == piece.until - piece.from

  left_out = if hold.in_turn { @carried(day, point, hold.by) } else { List<Ages>() }
  newest_except(day.points[hold.by].lateness(), left_out, hold.until - piece.until, piece.seconds())
}

// Returns how much of the lateness that a train brings to this point it lost behind the train of
// `by`.
pub fn Waited.still_carried(self, day: Day, point: Size, by: Size) -> Int {
  claim result >= 0

  @carried(day, point, by).sum(run => run.until - run.from)
}

// Returns the late train's seconds that a train still carries as it comes to this point, by their
// ages at `by`. Its losses before this point have to have been added.
fn Waited.carried(self, day: Day, point: Size, by: Size) -> List<Ages> {
  claim every run in result { run.from < run.until }

  waits = @behind.get((day.points[point].first, day.points[by].first)) else return []
  before = @lost[point] - day.newly_lost(point)
  made_up = before - day.carried(point)
  var runs = List<Ages>()
  for wait in reverse waits {
    if wait.at >= before { continue }
    from = wait.from + max(made_up - wait.at, 0)
    until = min(wait.until, wait.from + before - wait.at)
    if from >= until { break }
    runs.push(Ages { from: @lost[by] - until, until: @lost[by] - from })
  }

  runs
}
