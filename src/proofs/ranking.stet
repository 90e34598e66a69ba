// Why some lateness has always been brought to a place that's ranked.
part of ranking

spec fn passed_on_at(day: Day, trace: Trace, id: ShareId) -> Place? {
  share = trace.find(id) else return none
  if share.parent is none { return none }
  if share.hold?.relation.track() is some(name) { return Place { kind: :track, name } }
  here = day.points.get(id.point) else return none
  point = day.points.get(if share.hold?.relation == :vehicle { here.first } else { id.point })
    else return none
  Place { kind: :station, name: point.at.timing.station }
}

spec fn is_tallied(tallies: Map<Place, Tally>, day: Day, trace: Trace, id: ShareId) -> Bool {
  place = passed_on_at(day, trace, id) else return true
  tallies.has(place)
}

spec fn Counted.is_within(self, tallies: Map<Place, Tally>) -> Bool {
  every place, _ in @by_place { tallies.has(place) }
}
