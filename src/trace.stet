// Follows each lost second back through the trains that passed it on, to an incident or to nothing.
//
// A train's lateness is taken to be the newest of the seconds that it has lost. So making up time,
// or slack in a gap, uses up the oldest delay first.
part proofs/trace

import ./ages { Ages, go_back_within, seconds_in }
import ./allowance { after_allowance, follow_their_holds }
import ./causes { Evidence, Cause, Span, in_force, rank, run_on_from, seconds_ranked, seconds_to }
import ./day { Day, last_late_by, late_by }
import ./holds { Hold, is_fair }
import ./order { Order }
import ./rulings { after_ruling, gives, is_overruled, follows_ruling }
import ./waited { Waited }

pub data ShareId { point: Size, index: Size }

// Some of the seconds that were lost at one point.
pub data Share {
  seconds: Int,
  incident: Size? = none,  // Where it all began. It's unexplained if this is none.
  hold: Hold? = none,
  parent: ShareId? = none,   // The earlier delay that the hold passed on.
  parent_offset: Int = 0,    // How many of the parent's first seconds it didn't pass on.
  ruled: Bool = false,       // Whether a ruling took just these seconds.
  moving_off: Bool = false,  // Whether these are the allowance for the wait just before.
}

pub fn Share.begins_unexplained(self) -> Bool { @incident is none and @parent is none }

// Some seconds in a row of a loss, which are all in the share at this position. A day can have
// tens of millions of these, so they're kept small.
pub data Stretch { share: u32, seconds: u32 }

// A wait has a break wherever it leaves out some of the late train's seconds. Its unexplained
// share, which is at this position, then goes on from another `parent` for this many of its
// seconds.
pub data Resumed { share: Size, parent: ShareId, parent_offset: Int, seconds: Int }

// A wait has one share for each incident, so a point's `shares` only go by their first seconds. Its
// `stretches` have all of the seconds in order. A point that lost nothing has neither.
pub data Trace {
  shares: List<List<Share>>,
  stretches: List<List<Stretch>>,
  resumed: List<List<Resumed>>,
  order: Order,
}

spec fn length(stretches: [Stretch]) -> Int { stretches.sum(each => Int(each.seconds)) }

spec fn is_sound(day: Day, point: Int, share: Share) -> Bool {
  share.seconds > 0
    and day.points.get(point)?.actual is not none
    and follows_ruling(day, point, share.cause())
    and not (share.ruled and share.hold is not none)
    and if share.hold is some(hold) {
      is_fair(day, point, hold)
        and if share.moving_off {
          share.seconds <= day.timetable.move_off_seconds
        } else {
          hold.reason is not :late_train or share.seconds <= late_by(day.points[hold.by])
        }
    } else {
      not share.moving_off
    }
}

// Whether each share that's for moving off comes straight after a wait, and is just like one of
// that wait's shares.
pub spec fn follow_their_waits(shares: [Share]) -> Bool {
  every index, share in shares {
    if share.moving_off {
      shares.get(index - 1) is some(wait)
        and not wait.moving_off
        and wait.hold == share.hold
        and any earlier in 0..index { moves_off_from(share, shares[earlier]) }
    }
  }
}

spec fn moves_off_from(share: Share, wait: Share) -> Bool {
  not wait.moving_off
    and (share.incident, share.hold, share.parent) == (wait.incident, wait.hold, wait.parent)
}

// Every second of newly lost time is in exactly one share.
pub spec fn Trace.accounts_for(self, day: Day) -> Bool {
  @shares.size == day.points.size and every point in 0..@shares.size {
    @shares[point].sum(share => share.seconds) == day.growth(point)
  }
}

pub spec fn Trace.is_sound(self, day: Day) -> Bool {
  every point, shares in @shares, share in shares { is_sound(day, point, share) }
}

// What these seconds were lost to at their own point, wherever that began.
pub spec fn Share.cause(self) -> Cause {
  if @ruled { return :ruled(@incident) }
  if @hold is some(hold) {
    return if @moving_off { :moving_off(hold) } else { :held(hold) }
  }

  if @incident is some(incident) { :incident(incident) } else { :unknown }
}

pub spec fn lost_to(shares: [Share], incident: Size) -> Int {
  shares.sum(share => if share.cause() == :incident(incident) { share.seconds } else { 0 })
}

pub spec fn lost_to_rank(day: Day, shares: [Share], weakest: Int) -> Int {
  shares.sum(share => if rank(day, share.cause()) <= weakest { share.seconds } else { 0 })
}

// Apart from what a ruling gave it, a train loses no more seconds to an incident than it was in
// force for. Unless a ruling takes the whole loss, it loses at least as many, or all that it lost,
// to that incident or to causes as strong, so those aren't just unexplained.
pub spec fn respects_incidents(day: Day, point: Int, shares: [Share]) -> Bool {
  every incident: Size {
    lost_to(shares, incident) <= in_force(day, point, incident)
      and (is_overruled(day, point)
        or lost_to_rank(day, shares, rank(day, :incident(incident)))
          >= min(in_force(day, point, incident), day.growth(point)))
  }
}

pub spec fn Trace.find(self, id: ShareId) -> Share? {
  shares = @shares.get(id.point) else return none
  shares.get(id.index)
}

// The lateness that the train brought with it to this point.
spec fn carried(day: Day, point: Int) -> Int {
  here = day.points.get(point) else return 0
  last_late_by(day.points, here.first, point)
}

// The event whose lateness a hold passes on: the other train's, unless this one missed its turn.
pub spec fn late_point(point: Int, hold: Hold) -> Int {
  if hold.reason is :missed_turn { point } else { hold.by }
}

// Delay that's passed on has a parent, which the late train lost earlier and which began with the
// same incident. Any other hold is unexplained. `before` has the point's shares before this one.
pub spec fn Trace.has_source(self, day: Day, point: Int, before: [Share], share: Share) -> Bool {
  hold = share.hold else return share.parent is none
  if not @order.precedes(day, hold.by, point) { return false }  // So no wait leads back to itself.
  if hold.reason is :no_room { return share.parent is none and share.incident is none }

  // Only a train that's already late can miss its turn.
  if before.is_empty() and hold.reason is :missed_turn and carried(day, point) == 0 { return false }
  parent = share.parent else return false
  late = day.points.get(late_point(point, hold)) else return false
  source = if parent.point == point { before.get(parent.index) } else { @find(parent) }
  late.first <= parent.point <= late_point(point, hold)
    and (parent.point == point or @order.precedes(day, parent.point, point))
    and source is some(earlier)
    and earlier.incident == share.incident
}

pub spec fn Trace.have_sources(self, day: Day, point: Int, shares: [Share]) -> Bool {
  every index, share in shares { @has_source(day, point, shares[..index], share) }
}

// All that's proved of a day's trace.
pub spec fn Trace.explains(self, day: Day) -> Bool {
  @order.is_for(day) and @accounts_for(day) and @is_sound(day) and every point, shares in @shares {
    respects_incidents(day, point, shares)
      and @have_sources(day, point, shares)
      and follow_their_waits(shares)
  }
}

// Follows a share's parents for as long as it has them, up to the root of its tree.
spec fn Trace.root(self, day: Day, id: ShareId) -> ShareId {
  decreases (
    (day.points.get(id.point)?.actual else 0) + (1 << 63),
    @order.turn(id.point),
    id.point,
    id.index,
  )

  parent = @find(id)?.parent else return id
  if @is_before(day, parent, id) { @root(day, parent) } else { id }
}

pub spec fn Trace.is_before(self, day: Day, one: ShareId, other: ShareId) -> Bool {
  @order.precedes(day, one.point, other.point)
    or (one.point == other.point and one.index < other.index)
}

// Whatever an incident is charged with leads back, train by train, to time that a train lost to
// that incident itself while it was in force, or that a ruling gave it.
pub proof fn every_charge_leads_back(day: Day, trace: Trace, id: ShareId, incident: Size) {
  require trace.explains(day), trace.find(id)?.incident == incident
  decreases (
    (day.points.get(id.point)?.actual else 0) + (1 << 63),
    trace.order.turn(id.point),
    id.point,
    id.index,
  )

  spec root = trace.root(day, id)
  claim trace.find(root) is some(share)
    and share.incident == incident
    and share.hold is none
    and share.seconds > 0
    and if share.ruled {
      gives(day, root.point, incident)
    } else {
      share.seconds <= in_force(day, root.point, incident)
    }

  if trace.find(id)?.parent is some(parent) {
    every_charge_leads_back(day, trace, parent, incident)
  } else if not trace.shares[id.point][id.index].ruled {
    prove trace.shares[id.point][id.index].seconds <= lost_to(trace.shares[id.point], incident)
  }
}

pub fn Trace.new(day: Day) -> Trace {
  claim result.explains(day)

  var evidence = Evidence(day), waited = Waited(day)
  order = Order(day, edit evidence)
  var trace = Trace {
    shares: List.filled(day.points.size, List<Share>()),
    stretches: List.filled(day.points.size, List<Stretch>()),
    resumed: List.filled(day.points.size, List<Resumed>()),
    order,
  }

  // A train is only held by what's earlier in this order, so that has always been traced already.
  losses = trace.order.losses(day)
  for done, point in losses {
    invariant trace.shares.size == day.points.size and trace.stretches.size == day.points.size
    invariant every each in 0..day.points.size {
      length(trace.stretches[each]) == trace.shares[each].sum(share => share.seconds)
    }

    invariant every each in 0..day.points.size {
      trace.shares[each].sum(share => share.seconds)
        == if losses[..done].has(each) { day.growth(each) } else { 0 }
    }

    invariant trace.is_sound(day), every shares in trace.shares { follow_their_waits(shares) }
    invariant every each, shares in trace.shares { trace.have_sources(day, each, shares) }
    invariant every each, shares in trace.shares {
      if losses[..done].has(each) {
        respects_incidents(day, each, shares)
      } else {
        shares.is_empty()
      }
    }

    prove every each in 0..day.points.size {
      if trace.order.precedes(day, each, point) and day.growth(each) > 0 {
        losses[..done].has(each)
      }
    }

    // Neither the order nor `waited` sees the allowance or the rulings, so they change no other
    // loss's holds.
    explained = evidence.explain(day, point, waited)
    waited.add(day, point, explained)
    allowed = after_allowance(explained, day.timetable.move_off_seconds)
    pieces = after_ruling(day, point, allowed)
    trace.order.check_allows(day, point, pieces)

    spec before = trace
    (shares, stretches, resumed) = trace.shares_for(day, point, pieces, waited)
    trace.shares[point] = shares
    trace.stretches[point] = stretches
    trace.resumed[point] = resumed
    proof sources_are_kept(day, before, trace, point)
  }

  trace
}

pub fn Trace.share(self, id: ShareId) -> read Share { @shares[id.point][id.index] }

fn Trace.shares_for(
  self,
  day: Day,
  point: Size,
  pieces: [Span],
  waited: Waited,
) -> (List<Share>, List<Stretch>, List<Resumed>) {
  proved require @is_ready_for(day, point), @is_sound(day)
  proved require run_on_from(pieces, day.points[point].at.planned + carried(day, point))
  proved require follow_their_holds(pieces)
  proved require every piece in pieces {
    piece.is_fair(day, point)
      and @order.allows(day, point, piece)
      and follows_ruling(day, point, piece.cause)
  }

  claim result.0.sum(share => share.seconds) == pieces.sum(piece => piece.until - piece.from)
  claim length(result.1) == pieces.sum(piece => piece.until - piece.from)
  claim every share in result.0 { is_sound(day, point, share) }
  claim @have_sources(day, point, result.0) and follow_their_waits(result.0)
  claim every incident: Size {
    lost_to(result.0, incident) == seconds_to(pieces, :incident(incident))
  }

  claim every weakest in 1..=5 {
    lost_to_rank(day, result.0, weakest) == seconds_ranked(day, pieces, weakest)
  }

  var shares = List<Share>(), stretches = List<Stretch>(), resumed = List<Resumed>()
  for done, piece in pieces {
    invariant done == 0 or ends_with(shares, stretches, pieces[done - 1].cause)

    spec before = shares
    @add_shares(day, point, piece, waited, edit shares, edit stretches, edit resumed)
    proof adds_to_one_cause(day, before, shares, piece.cause)
  }

  (shares, stretches, resumed)
}

// Adds the shares and the stretches for one piece to those that the point has so far.
fn Trace.add_shares(
  self,
  day: Day,
  point: Size,
  piece: Span,
  waited: Waited,
  edit shares: List<Share>,
  edit stretches: List<Stretch>,
  edit resumed: List<Resumed>,
) {
  proved require @is_ready_for(day, point), @is_sound(day), piece.is_fair(day, point)
  proved require @order.allows(day, point, piece), follows_ruling(day, point, piece.cause)
  proved require piece.from < piece.until, every share in shares { is_sound(day, point, share) }
  proved require length(stretches) == shares.sum(share => share.seconds)
  proved require piece.from
    == day.points[point].at.planned + carried(day, point) + length(stretches)
  proved require if piece.cause is :moving_off(hold) {
    ends_with(shares, stretches, :held(hold)) and @have_sources(day, point, shares)
  }

  spec before = (old shares).size
  claim if follow_their_waits(old shares) { follow_their_waits(shares) }
  claim (old shares).is_prefix_of(shares) and ends_with(shares, stretches, piece.cause)
  claim every share in shares[before..] { @has_source(day, point, old shares, share) }
  claim shares[before..].sum(share => share.seconds) == piece.until - piece.from
  claim length(stretches) == length(old stretches) + piece.until - piece.from
  claim every share in shares[before..] {
    share.cause() == piece.cause and is_sound(day, point, share)
  }

  seconds = piece.seconds()
  share = match piece.cause {
    :incident(incident) => Share { seconds, incident }
    :unknown => Share { seconds }
    :ruled(incident) => Share { seconds, incident, ruled: true }
    :moving_off(_) => {
      last_second = shares[stretches[stretches.size - 1].share]
      Share { ..last_second, seconds, moving_off: true }
    }
    :held(hold) => match hold.reason {
      :no_room => Share { seconds, hold }
      :late_train => {
        (by, runs) = (hold.by, waited.passed_on(day, point, piece, hold))
        passed_on = @parts_aged(day, by, @shares[by], @stretches[by], runs)
        (parts, in_order) = by_incident(passed_on, shares.size)
        if runs.size > 1 and parts.find_where(part => part.incident is none) is some(index) {
          resumed.append(after_breaks(passed_on, shares.size + index))
        }

        for part in parts { shares.push(part.passed_on(part.seconds, hold)) }
        stretches.append(in_order)
        return
      }
      :missed_turn => {
        // A little lateness can cost a long wait, so all of it goes to the main cause.
        lateness = Ages { from: 0, until: piece.from - day.points[point].at.planned }
        own = @parts_aged(day, point, shares, stretches, [lateness])
        largest(by_incident(own, 0).0).passed_on(seconds, hold)
      }
    }
  }

  stretches.push(Stretch { share: u32(shares.size), seconds: u32(seconds) })
  shares.push(share)
}

// Some or all of a share's seconds, after the first `offset` of them. `run` is a position among the
// runs of ages that were asked for.
data Part { id: ShareId, offset: Int, incident: Size?, seconds: Int, run: Size }

fn Part.passed_on(self, seconds: Int, hold: Hold) -> Share {
  Share { seconds, incident: @incident, hold, parent: @id, parent_offset: @offset }
}

fn largest(parts: [Part]) -> Part {
  proved require parts.size > 0
  claim never panics
  claim parts.has(result)

  parts.max_by(part => part.seconds) else panic("its callers prove that there's a part")
}

// Returns how many seconds each share has in a train's lateness at this point. It's much faster
// than `parts_aged`, but goes by how the shares are listed. So it's only exact for each wait as a
// whole.
pub fn Trace.lateness_at(self, day: Day, point: Size) -> List<(ShareId, Int)> {
  proved require @accounts_for(day), @is_sound(day), point < day.points.size
  claim result.sum(part => part.1) == late_by(day.points[point])
  claim every part in result {
    part.1 > 0 and day.points[point].first <= part.0.point <= point and @find(part.0) is not none
  }

  claim if day.growth(point) > 0 { reaches_back(day, point, result) }

  late = day.points[point].lateness()
  var parts = List<(ShareId, Int)>(), wanted = late
  for earlier in reverse day.points[point].first..point + 1 {
    invariant parts.sum(part => part.1) + wanted == late and wanted >= 0
    invariant wanted <= last_late_by(day.points, day.points[point].first, earlier)

    if wanted == 0 { break }
    shares = @shares[earlier]
    for index, share in reverse shares {
      invariant parts.sum(part => part.1) + wanted == late and wanted >= 0
      invariant wanted
        <= last_late_by(day.points, day.points[point].first, earlier)
          + shares[..index].sum(each => each.seconds)
      invariant if day.growth(point) > 0 {
        (wanted > 0
            and wanted
              == carried(day, point)
                + if earlier == point { shares[..index].sum(each => each.seconds) } else { 0 })
          or reaches_back(day, point, parts)
      }

      seconds = min(share.seconds, wanted)
      wanted -= seconds
      if seconds > 0 { parts.push((ShareId { point: earlier, index }, seconds)) }
    }
  }

  parts
}

// Goes back through the seconds that a train has lost, from `latest` and `in_order`, its shares and
// stretches at this point. It returns those that are in the runs, from the newest.
fn Trace.parts_aged(
  self,
  day: Day,
  point: Size,
  latest: [Share],
  in_order: [Stretch],
  runs: [Ages],
) -> List<Part> {
  // The train has always lost enough, so this never runs out of seconds.
  proved require @is_traced_up_to(day, point)
  proved require go_back_within(runs, carried(day, point) + length(in_order))
  claim result.sum(part => part.seconds) == seconds_in(runs)
  claim every part in result { part.seconds > 0 and @is_part(day, point, latest, part) }

  var parts = List<Part>(), run = 0, age = 0
  for earlier in reverse day.points[point].first..point + 1 {
    invariant if earlier > point {
      age == 0
    } else {
      carried(day, point) + length(in_order) - age
        <= last_late_by(day.points, day.points[point].first, earlier)
    }

    if run == runs.size { break }
    if earlier < point and age + day.newly_lost(earlier) <= runs[run].from {
      age += day.newly_lost(earlier)
      continue
    }

    shares = if earlier == point { latest } else { @shares[earlier][..] }
    stretches = if earlier == point { in_order } else { @stretches[earlier][..] }
    var unseen = shares.map(share => share.seconds)
    for at, stretch in reverse stretches {
      invariant has_reached(runs, run, age, parts.sum(part => part.seconds))
      invariant carried(day, point) + length(in_order) - age
        <= last_late_by(day.points, day.points[point].first, earlier) + length(stretches[..at])

      if run == runs.size { return parts }
      (id, end) = (ShareId { point: earlier, index: stretch.share }, age + stretch.seconds)
      unseen[id.index] -= stretch.seconds
      while run < runs.size and runs[run].from < end {
        invariant has_reached(runs, run, age, parts.sum(part => part.seconds))

        (from, until) = (max(runs[run].from, age), min(runs[run].until, end))
        (offset, incident) = (unseen[id.index] + end - until, shares[id.index].incident)
        if from < until {
          parts.push(Part { id, offset, incident, seconds: until - from, run })
        }

        if until < runs[run].until { break }
        run += 1
      }

      age = end
    }
  }

  parts
}

// Returns where the unexplained seconds of a wait's parts, given from the newest, go on after each
// break. `share` is their share's position.
fn after_breaks(parts: [Part], share: Size) -> List<Resumed> {
  unexplained = parts.filter(part => part.incident is none).reversed()
  runs = unexplained.chunks_by(part => part.run).map(run => {
    seconds = run.sum(part => part.seconds)
    Resumed { share, parent: run[0].id, parent_offset: run[0].offset, seconds }
  })

  copy runs[1..]
}

// Merges parts, given from the newest, into one for each incident, from the oldest. Each keeps the
// id and offset of its oldest part. Without this, every small loss along a queue of trains would be
// a share in all that follow it. The stretches keep the order, for shares that begin at `first`.
fn by_incident(parts: [Part], first: Size) -> (List<Part>, List<Stretch>) {
  proved require every part in parts { part.seconds > 0 }
  claim result.0.sum(part => part.seconds) == parts.sum(part => part.seconds)
  claim every part in result.0 { part.seconds > 0 }
  claim every part in result.0 {
    any each in parts { each.id == part.id and each.incident == part.incident }
  }

  claim length(result.1) == parts.sum(part => part.seconds)
  claim every stretch in result.1 { first <= stretch.share < first + result.0.size }

  var merged = List<Part>(), positions = Map<Size?, Size>(), stretches = List<Stretch>()
  for part in reverse parts {
    position = positions.get_or_insert(part.incident, merged.size)
    if position == merged.size {
      merged.push(part)
    } else {
      merged[position].seconds += part.seconds
    }

    (share, seconds) = (u32(first + position), u32(part.seconds))
    if stretches.last()?.share == share {
      stretches[stretches.size - 1].seconds += seconds
    } else {
      stretches.push(Stretch { share, seconds })
    }
  }

  (merged, stretches)
}
