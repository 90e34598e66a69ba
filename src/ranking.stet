// Ranks the places where delay multiplies: where trains that came in late made others late.
part proofs/ranking

import format
import json { Json }
import ./day { Day }
import ./loss { ShareId }
import ./trace { Trace, late_point }

pub type PlaceKind = track | station

// A hold by the train ahead is at their shared track. A connection or a turnaround is at its
// station.
pub data Place is Json { kind: PlaceKind, name: Text }

data Tally { brought_seconds: Int = 0, knock_on_seconds: Int = 0, trains_held: Int = 0 }

pub type Ranking { tallies: Map<Place, Tally> }
  // Delay is only passed on at a place if some was brought there, so a multiplier is never by 0.
  claim every _, tally in @tallies { tally.brought_seconds > 0 }

pub fn Ranking.new() -> Ranking { Ranking { tallies: Map() } }

// Returns the kind and the name of the place where this share was passed on, or none if it's a
// direct loss. It's asked of millions of shares, so it borrows the name.
fn place_of(day: Day, trace: Trace, id: ShareId) -> (PlaceKind, Str)? {
  claim if result is some((kind, name)) {
    passed_on_at(day, trace, id) == Place { kind, name }
  } else {
    passed_on_at(day, trace, id) is none
  }

  share = trace.share(id)
  _ = try share.parent
  if share.hold?.relation.track() is some(name) { return (:track, name) }

  // A wait for a vehicle may only show further on, but was at the train's first station.
  point = if share.hold?.relation == :vehicle { day.points[id.point].first } else { id.point }
  (:station, day.points[point].at.timing.station)
}

// What a day has added at one place so far. Here a train is given by its first point.
type Seen {
  held: Set<Size> = Set(),
  late_points: Set<Size> = Set(),
  brought: Map<Size, Int> = Map(),  // By train.
}

type Counted { by_place: Map<Place, Seen> = Map() }

pub fn Ranking.add(edit self, day: Day) {
  trace = Trace(day)
  var counted = Counted {}
  losses = trace.order.losses(day)
  for done, point in losses {
    invariant counted.is_within(@tallies)
    invariant every id: ShareId {
      if losses[..done].has(id.point) { is_tallied(@tallies, day, trace, id) }
    }

    prove every id: ShareId {
      if trace.order.precedes(day, id.point, point) and trace.find(id) is not none {
        losses[..done].has(id.point)
      }
    }

    for index in 0..trace.losses[point].shares.size {
      invariant counted.is_within(@tallies)
      invariant every id: ShareId {
        if losses[..done].has(id.point) or (id.point == point and id.index < index) {
          is_tallied(@tallies, day, trace, id)
        }
      }

      @add_share(day, trace, ShareId { point, index }, edit counted)
    }
  }
}

fn Ranking.add_share(edit self, day: Day, trace: Trace, id: ShareId, edit counted: Counted) {
  proved require trace.explains(day), trace.find(id) is not none, counted.is_within(@tallies)
  proved require every other: ShareId {
    if trace.is_before(day, other, id) { is_tallied(@tallies, day, trace, other) }
  }

  claim counted.is_within(@tallies) and is_tallied(@tallies, day, trace, id)
  claim every place, _ in old @tallies { @tallies.has(place) }

  (kind, name) = place_of(day, trace, id) else return
  place = Place { kind, name }
  share = trace.share(id)
  hold = share.hold else panic("delay is only passed on by a hold")
  edit tally = @tallies.get_or_insert(place, Tally {})
  tally.knock_on_seconds += share.seconds
  edit seen = counted.by_place.get_or_insert(place, Seen {})
  if seen.held.add(day.points[id.point].first) { tally.trains_held += 1 }

  // A train brings its lateness to a place once, however many it holds there.
  late = if hold.reason is :missed_turn { id.point } else { hold.by }
  if not seen.late_points.add(late) { return }
  edit most = seen.brought.get_or_insert(day.points[late].first, 0)
  more = max(brought_to(place, day, trace, id, late) - most, 0)
  most += more
  tally.brought_seconds += more
}

// Returns the lateness at the point `late`, which passed on the share `id`. What the train picked
// up in that same place's queue isn't brought.
fn brought_to(place: Place, day: Day, trace: Trace, id: ShareId, late: Size) -> Int {
  proved require trace.explains(day)
  proved require trace.find(id) is some(share)
    and share.parent is not none
    and share.hold is some(hold)
    and late == late_point(id.point, hold)

  // The first hold at a place has lateness from elsewhere behind it.
  claim if every other: ShareId {
    if trace.is_before(day, other, id) { passed_on_at(day, trace, other) != place }
  } {
    result > 0
  }

  parts = trace.lateness_at(day, late)
  prove trace.has_parent(
    day,
    id.point,
    trace.losses[id.point].shares[..id.index],
    trace.losses[id.point].shares[id.index],
  )
  prove any part in parts { trace.is_before(day, part.0, id) }
  here = (place.kind, place.name[..])
  parts.sum(part => if place_of(day, trace, part.0) == here { 0 } else { part.1 })
}

pub type Multiplier = Decimal(2)

// Each second that was brought to the place left it as `multiplier` seconds.
pub data Ranked is Json {
  place: format.Flat<Place>,
  knock_on_seconds: Int,
  brought_seconds: Int,
  multiplier: Multiplier,
  trains_held: Int,
}

pub type Measure = knock_on | multiplier

fn multiplier_of(brought_seconds: Int, knock_on_seconds: Int) -> Multiplier {
  proved require brought_seconds > 0

  Multiplier.units(100 + knock_on_seconds * 100 / brought_seconds)
}

spec fn is_no_better(one: Ranked, other: Ranked, by: Measure) -> Bool {
  match by {
    :knock_on => one.knock_on_seconds >= other.knock_on_seconds
    :multiplier => one.multiplier.units >= other.multiplier.units
  }
}

// Returns the places from the worst. Ties go by the other measure, and then by name.
pub fn Ranking.ranked(self, by: Measure) -> List<Ranked> {
  claim result.size == @tallies.size
  claim every each in result { each.brought_seconds > 0 }
  claim every later in 0..result.size, earlier in 0..later {
    is_no_better(result[earlier], result[later], by)
  }

  var places = @tallies.map((place, tally) => {
    Tally { brought_seconds, knock_on_seconds, trains_held } = tally

    multiplier = multiplier_of(brought_seconds, knock_on_seconds)
    Ranked { place: format.Flat(place), knock_on_seconds, brought_seconds, multiplier, trains_held }
  })

  places.sort_by(each => {
    (knock_on, multiplier) = (-each.knock_on_seconds, -each.multiplier.units)
    measures = if by is :knock_on { (knock_on, multiplier) } else { (multiplier, knock_on) }
    (measures.0, measures.1, each.place.value.name[..], Int(each.place.value.kind))
  })

  places
}
