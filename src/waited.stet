// Which late trains each train has waited behind, so that none passes it the same delay again.
import ./causes { Span }
import ./day { Day }

// Here a train is given by its first point, and its lost seconds are numbered from the oldest.
pub type Waited {
  lost: Map<Size, Int>,  // By train, how many it has so far.
  // By held and late train, each wait's `from..until`.
  behind: Map<(Size, Size), List<(Int, Int)>>,
}

pub fn Waited.new() -> Waited { Waited { lost: Map(), behind: Map() } }

// Adds a train's next loss, as the evidence explains it: before rulings, and without moving off.
pub fn Waited.add(edit self, day: Day, point: Size, pieces: [Span]) {
  train = day.points[point].first
  edit lost = @lost.get_or_insert(train, 0)
  for piece in pieces {
    if piece.cause is :held(hold) and hold.reason is :late_train {
      @behind.get_or_insert((train, day.points[hold.by].first), [])
        .push((lost, lost + piece.seconds()))
    }

    lost += piece.seconds()
  }
}

// Returns how much of the lateness that a train brings to this point it lost behind the train of
// `by`. Its losses before this point have to have been added, and no others.
pub fn Waited.still_carried(self, day: Day, point: Size, by: Size) -> Int {
  claim result >= 0

  train = day.points[point].first
  waits = @behind.get((train, day.points[by].first)) else return 0
  made_up = (@lost.get(train) else panic("it lost time waiting")) - day.carried(point)
  waits.sum(((from, until)) => max(until - max(from, made_up), 0))
}
