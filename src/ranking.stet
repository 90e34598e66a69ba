// Ranks the places where delay multiplies: where trains that came in late made others late.
import format
import json { Json }
import ./day { Day }
import ./trace { ShareId, Trace }

pub type PlaceKind = track | station

// A hold by the train ahead is at their shared track. A connection or a turnaround is at its
// station.
pub data Place is Json { kind: PlaceKind, name: Text }

data Tally { brought_seconds: Int = 0, knock_on_seconds: Int = 0, trains_held: Int = 0 }

pub type Ranking { tallies: Map<Place, Tally> }

pub fn Ranking.new() -> Ranking { Ranking { tallies: Map() } }

// Returns where this share was passed on, or none if it's a direct loss.
fn place_of(day: Day, trace: Trace, id: ShareId) -> Place? {
  share = trace.share(id)
  _ = try share.parent
  if share.hold?.track is some(name) { return Place { kind: :track, name } }
  Place { kind: :station, name: day.points[id.point].at.timing.station }
}

pub fn Ranking.add(edit self, day: Day) {
  trace = Trace(day)

  // Here a train is given by its first point.
  var held = Set<(Place, Size)>(), sources = Set<(Place, Size)>()
  for point, shares in trace.shares {
    for index, share in shares {
      place = place_of(day, trace, ShareId { point, index }) else continue
      hold = share.hold else panic("delay is only passed on by a hold")
      @tallies.get_or_insert(place, Tally {}).knock_on_seconds += share.seconds
      held.add((place, day.points[point].first))
      sources.add((place, if hold.reason is :missed_turn { point } else { hold.by }))
    }
  }

  for (place, _) in held { @tallies.get_or_insert(place, Tally {}).trains_held += 1 }

  // A train brings its lateness to a place once, however many it holds there. What it picked up in
  // that same place's queue isn't brought.
  var brought = Map<(Place, Size), Int>()
  for (place, point) in sources {
    parts = trace.lateness_at(day, point).filter(part => place_of(day, trace, part.id) != place)
    edit most = brought.get_or_insert((place, day.points[point].first), 0)
    most = max(most, parts.sum(part => part.seconds))
  }

  for (place, _), seconds in brought {
    @tallies.get_or_insert(place, Tally {}).brought_seconds += seconds
  }
}

pub type Multiplier = Decimal(2)

// Each second that was brought to the place left it as `multiplier` seconds.
pub data Ranked is Json {
  place: format.Flat<Place>,
  knock_on_seconds: Int,
  brought_seconds: Int,
  multiplier: Multiplier,
  trains_held: Int,
}

pub type Order = knock_on | multiplier

// Returns the places from the worst. Ties go by the other measure, and then by name.
pub fn Ranking.ranked(self, by: Order) -> List<Ranked> {
  var places = @tallies.map((place, tally) => {
    Tally { brought_seconds, knock_on_seconds, trains_held } = tally

    // The first hold at a place always has lateness from elsewhere behind it, so this isn't by 0.
    multiplier = Multiplier.units(100 + knock_on_seconds * 100 / brought_seconds)
    Ranked { place: format.Flat(place), knock_on_seconds, brought_seconds, multiplier, trains_held }
  })

  places.sort_by(each => {
    (knock_on, multiplier) = (-each.knock_on_seconds, -each.multiplier.units)
    measures = if by is :knock_on { (knock_on, multiplier) } else { (multiplier, knock_on) }
    (measures.0, measures.1, each.place.value.name[..], Int(each.place.value.kind))
  })

  places
}
