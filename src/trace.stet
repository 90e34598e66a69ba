// Follows each lost second back through the trains that passed it on, to an incident or to nothing.
//
// A train's lateness is taken to be the newest of the seconds that it has lost. So making up time,
// or slack in a gap, uses up the oldest delay first.
part proofs/trace

import ./allowance { after_allowance, follow_their_holds }
import ./causes { Evidence, Cause, Span, in_force, rank, run_on_from, seconds_ranked, seconds_to }
import ./day { Day, last_late_by, late_by }
import ./holds { Hold, is_fair }
import ./loss { Loss, Part, Share, ShareId, follow_their_waits }
import ./order { Order }
import ./ranges { Range, are_within, seconds_in }
import ./rulings { after_ruling, gives, is_overruled, follows_ruling }
import ./waited { Pick, Waited, has_pick, pick_for }

// `losses` has one for each point. It's empty if nothing was lost there.
pub data Trace { losses: List<Loss>, order: Order }

spec fn is_sound(day: Day, point: Int, share: Share) -> Bool {
  share.seconds > 0
    and day.points.get(point)?.actual is not none
    and follows_ruling(day, point, share.cause())
    and not (share.ruled and share.hold is not none)
    and if share.hold is some(hold) {
      is_fair(day, point, hold)
        and if share.moving_off {
          share.seconds <= day.timetable.move_off_seconds
        } else {
          hold.reason is not :late_train or share.seconds <= late_by(day.points[hold.by])
        }
    } else {
      not share.moving_off
    }
}

// Every second of newly lost time is in exactly one share.
pub spec fn Trace.accounts_for(self, day: Day) -> Bool {
  @losses.size == day.points.size and every point in 0..@losses.size {
    @losses[point].shares.sum(share => share.seconds) == day.growth(point)
  }
}

pub spec fn Trace.is_sound(self, day: Day) -> Bool {
  every point, loss in @losses, share in loss.shares { is_sound(day, point, share) }
}

pub spec fn lost_to(shares: [Share], incident: Size) -> Int {
  shares.sum(share => if share.cause() == :incident(incident) { share.seconds } else { 0 })
}

pub spec fn lost_to_rank(day: Day, shares: [Share], weakest: Int) -> Int {
  shares.sum(share => if rank(day, share.cause()) <= weakest { share.seconds } else { 0 })
}

// Apart from what a ruling gave it, a train loses no more seconds to an incident than it was in
// force for. Unless a ruling takes the whole loss, it loses at least as many, or all that it lost,
// to that incident or to causes as strong, so those aren't just unexplained.
pub spec fn respects_incidents(day: Day, point: Int, shares: [Share]) -> Bool {
  every incident: Size {
    lost_to(shares, incident) <= in_force(day, point, incident)
      and (is_overruled(day, point)
        or lost_to_rank(day, shares, rank(day, :incident(incident)))
          >= min(in_force(day, point, incident), day.growth(point)))
  }
}

pub spec fn Trace.find(self, id: ShareId) -> Share? {
  loss = @losses.get(id.point) else return none
  loss.shares.get(id.index)
}

// The lateness that the train brought with it to this point.
spec fn carried(day: Day, point: Int) -> Int {
  here = day.points.get(point) else return 0
  last_late_by(day.points, here.first, point)
}

// The event whose lateness a hold passes on: the other train's, unless this one missed its turn.
pub spec fn late_point(point: Int, hold: Hold) -> Int {
  if hold.reason is :missed_turn { point } else { hold.by }
}

// Delay that's passed on has a parent, which the late train lost earlier and which began with the
// same incident. Any other hold is unexplained. `before` has the point's shares before this one.
pub spec fn Trace.has_parent(self, day: Day, point: Int, before: [Share], share: Share) -> Bool {
  hold = share.hold else return share.parent is none
  if not @order.precedes(day, hold.by, point) { return false }  // So no wait leads back to itself.
  if hold.reason is :no_room { return share.parent is none and share.incident is none }

  // Only a train that's already late can miss its turn.
  if before.is_empty() and hold.reason is :missed_turn and carried(day, point) == 0 { return false }
  parent = share.parent else return false
  late = day.points.get(late_point(point, hold)) else return false
  source = if parent.point == point { before.get(parent.index) } else { @find(parent) }
  late.first <= parent.point <= late_point(point, hold)
    and (parent.point == point or @order.precedes(day, parent.point, point))
    and source is some(earlier)
    and earlier.incident == share.incident
}

pub spec fn Trace.have_parents(self, day: Day, point: Int, shares: [Share]) -> Bool {
  every index, share in shares { @has_parent(day, point, shares[..index], share) }
}

// All that's proved of a day's trace.
pub spec fn Trace.explains(self, day: Day) -> Bool {
  @order.is_for(day) and @accounts_for(day) and @is_sound(day) and every point, loss in @losses {
    respects_incidents(day, point, loss.shares)
      and @have_parents(day, point, loss.shares)
      and follow_their_waits(loss.shares)
  }
}

// When a point was reported, for showing that following parents comes to an end. A `decreases`
// can't be negative, as a time before 1970 is, so this counts from the least Int.
pub spec fn elapsed(day: Day, point: Int) -> Int {
  (day.points.get(point)?.actual else 0) - Int.min_value()
}

// Follows a share's parents for as long as it has them, up to the root of its tree.
spec fn Trace.root(self, day: Day, id: ShareId) -> ShareId {
  decreases (elapsed(day, id.point), @order.turn(id.point), id.point, id.index)

  parent = @find(id)?.parent else return id
  if @is_before(day, parent, id) { @root(day, parent) } else { id }
}

pub spec fn Trace.is_before(self, day: Day, one: ShareId, other: ShareId) -> Bool {
  @order.precedes(day, one.point, other.point)
    or (one.point == other.point and one.index < other.index)
}

// Whatever an incident is charged with leads back, train by train, to time that a train lost to
// that incident itself while it was in force, or that a ruling gave it.
pub proof fn every_charge_leads_back(day: Day, trace: Trace, id: ShareId, incident: Size) {
  require trace.explains(day), trace.find(id)?.incident == incident
  decreases (elapsed(day, id.point), trace.order.turn(id.point), id.point, id.index)

  spec root = trace.root(day, id)
  claim trace.find(root) is some(share)
    and share.incident == incident
    and share.hold is none
    and share.seconds > 0
    and if share.ruled {
      gives(day, root.point, incident)
    } else {
      share.seconds <= in_force(day, root.point, incident)
    }

  if trace.find(id)?.parent is some(parent) {
    every_charge_leads_back(day, trace, parent, incident)
  } else if not trace.losses[id.point].shares[id.index].ruled {
    prove trace.losses[id.point].shares[id.index].seconds
      <= lost_to(trace.losses[id.point].shares, incident)
  }
}

pub fn Trace.new(day: Day) -> Trace {
  claim result.explains(day)

  evidence = Evidence(day)
  var trace = Trace { losses: List.filled(day.points.size, Loss(0)), order: Order(day, evidence) }
  var waited = Waited(day)

  // A train is only held by what's earlier in this order, so that has always been traced already.
  points = trace.order.losses(day)
  for done, point in points {
    invariant trace.losses.size == day.points.size
    invariant every each in 0..day.points.size {
      trace.losses[each].shares.sum(share => share.seconds)
        == if points[..done].has(each) { day.growth(each) } else { 0 }
    }

    invariant trace.is_sound(day), every loss in trace.losses { follow_their_waits(loss.shares) }
    invariant every each, loss in trace.losses { trace.have_parents(day, each, loss.shares) }
    invariant every each, loss in trace.losses {
      if points[..done].has(each) {
        respects_incidents(day, each, loss.shares)
      } else {
        loss.shares.is_empty()
      }
    }

    prove every each in 0..day.points.size {
      if trace.order.precedes(day, each, point) and day.growth(each) > 0 {
        points[..done].has(each)
      }
    }

    // Neither the order nor `waited` sees the allowance or the rulings, so they change no other
    // loss's holds.
    explained = evidence.explain(day, point, waited, trace.order.dropped)
    picks = waited.pick(day, point, explained)
    allowed = after_allowance(explained, day.timetable.move_off_seconds)
    pieces = after_ruling(day, point, allowed)
    trace.order.check_allows(day, point, pieces)

    spec before = trace
    trace.losses[point] = trace.loss_at(day, point, pieces, picks, waited)
    waited.add(day, point, picks)
    proof parents_are_kept(day, before, trace, point)
  }

  trace
}

pub fn Trace.share(self, id: ShareId) -> read Share { @losses[id.point].shares[id.index] }

// Works out where each of a loss's pieces began.
fn Trace.loss_at(
  self,
  day: Day,
  point: Size,
  pieces: [Span],
  picks: [Pick],
  waited: Waited,
) -> Loss {
  proved require @is_ready_for(day, point), @is_sound(day)
  proved require run_on_from(pieces, day.points[point].at.planned + carried(day, point))
  proved require follow_their_holds(pieces), every pick in picks { pick.is_sound(day) }
  proved require every piece in pieces {
    piece.is_fair(day, point)
      and @order.allows(day, point, piece)
      and follows_ruling(day, point, piece.cause)
      and has_pick(picks, piece)
  }

  claim result.shares.sum(share => share.seconds) == pieces.sum(piece => piece.until - piece.from)
  claim every share in result.shares { is_sound(day, point, share) }
  claim @have_parents(day, point, result.shares) and follow_their_waits(result.shares)
  claim every incident: Size {
    lost_to(result.shares, incident) == seconds_to(pieces, :incident(incident))
  }

  claim every weakest in 1..=5 {
    lost_to_rank(day, result.shares, weakest) == seconds_ranked(day, pieces, weakest)
  }

  var loss = Loss(@unexplained_before(day, point))
  for done, piece in pieces {
    invariant done == 0 or loss.ends_with(pieces[done - 1].cause)

    spec before = loss.shares
    @add_piece(day, point, piece, picks, waited, edit loss)
    proof adds_to_one_cause(day, before, loss.shares, piece.cause)
  }

  loss
}

// Returns how many unexplained seconds the train lost before this point.
fn Trace.unexplained_before(self, day: Day, point: Size) -> Int {
  for loss in reverse @losses[day.points[point].first..point] {
    if loss.seconds > 0 { return loss.unexplained_so_far }
  }

  0
}

// Adds the next piece to what the point has lost so far.
fn Trace.add_piece(
  self,
  day: Day,
  point: Size,
  piece: Span,
  picks: [Pick],
  waited: Waited,
  edit loss: Loss,
) {
  proved require @is_ready_for(day, point), @is_sound(day), piece.is_fair(day, point)
  proved require @order.allows(day, point, piece), follows_ruling(day, point, piece.cause)
  proved require piece.from < piece.until,
    every share in loss.shares { is_sound(day, point, share) }
  proved require piece.from == day.points[point].at.planned + carried(day, point) + loss.seconds
  proved require has_pick(picks, piece), every pick in picks { pick.is_sound(day) }
  proved require if piece.cause is :moving_off(hold) {
    loss.ends_with(:held(hold)) and @have_parents(day, point, loss.shares)
  }

  spec before = (old loss).shares
  claim if follow_their_waits(before) { follow_their_waits(loss.shares) }
  claim before.is_prefix_of(loss.shares) and loss.ends_with(piece.cause)
  claim every share in loss.shares[before.size..] { @has_parent(day, point, before, share) }
  claim loss.shares[before.size..].sum(share => share.seconds) == piece.until - piece.from
  claim every share in loss.shares[before.size..] {
    share.cause() == piece.cause and is_sound(day, point, share)
  }

  seconds = piece.seconds()
  match piece.cause {
    :incident(incident) => loss.add(Share { seconds, incident })
    :unknown => loss.add(Share { seconds })
    :ruled(incident) => loss.add(Share { seconds, incident, ruled: true })
    :moving_off(_) => loss.add_moving_off(seconds)
    :held(hold) => match hold.reason {
      :no_room => loss.add(Share { seconds, hold })
      :late_train => {
        Pick { by, lateness, ranges, .. } = pick_for(picks, piece)
        loss.add_wait(hold, @parts_of(day, by, @losses[by], lateness, ranges))
      }
      :missed_turn => {
        lateness = waited.lateness(day, point, piece.from)
        own = @parts_of(day, point, loss, lateness, [lateness])
        loss.add_missed_turn(hold, seconds, own)
      }
    }
  }
}

// Returns the parts that make up the `wanted` seconds of a train's lateness, from the newest.
// `latest` is what it has lost at this point.
fn Trace.parts_of(
  self,
  day: Day,
  point: Size,
  latest: Loss,
  lateness: Range,
  take wanted: List<Range>,
) -> List<Part> {
  // The train has always lost enough, so this never runs out of seconds.
  proved require @is_traced_up_to(day, point), are_within(wanted, lateness.from, lateness.until)
  proved require lateness.until - lateness.from <= carried(day, point) + latest.seconds
  claim result.sum(part => part.seconds) == seconds_in(old wanted)
  claim every part in result {
    part.seconds > 0 and @is_part(day, point, latest.shares, part)
  }

  var parts = List<Part>(), until = lateness.until
  for earlier in reverse day.points[point].first..point + 1 {
    invariant parts.sum(part => part.seconds) + seconds_in(wanted) == seconds_in(old wanted)
    invariant are_within(wanted, lateness.from, until)
    invariant if earlier > point {
      until == lateness.until
    } else {
      until - lateness.from <= last_late_by(day.points, day.points[point].first, earlier)
    }

    if wanted.is_empty() { break }
    loss = if earlier == point { latest } else { @losses[earlier] }
    loss.find_parts(earlier, until, edit wanted, edit parts)
    until -= loss.seconds
  }

  parts
}

// Returns how many seconds each share has in a train's lateness at this point. It's much faster
// than `parts_of`, but goes by how the shares are listed. So it's only exact for each wait as a
// whole.
pub fn Trace.lateness_at(self, day: Day, point: Size) -> List<(ShareId, Int)> {
  proved require @accounts_for(day), @is_sound(day), point < day.points.size
  claim result.sum(part => part.1) == late_by(day.points[point])
  claim every part in result {
    part.1 > 0 and day.points[point].first <= part.0.point <= point and @find(part.0) is not none
  }

  claim if day.growth(point) > 0 { reaches_back(day, point, result) }

  late = day.points[point].lateness()
  var parts = List<(ShareId, Int)>(), wanted = late
  for earlier in reverse day.points[point].first..point + 1 {
    invariant parts.sum(part => part.1) + wanted == late and wanted >= 0
    invariant wanted <= last_late_by(day.points, day.points[point].first, earlier)

    if wanted == 0 { break }
    shares = @losses[earlier].shares
    for index, share in reverse shares {
      invariant parts.sum(part => part.1) + wanted == late and wanted >= 0
      invariant wanted
        <= last_late_by(day.points, day.points[point].first, earlier)
          + shares[..index].sum(each => each.seconds)
      invariant if day.growth(point) > 0 {
        (wanted > 0
            and wanted
              == carried(day, point)
                + if earlier == point { shares[..index].sum(each => each.seconds) } else { 0 })
          or reaches_back(day, point, parts)
      }

      seconds = min(share.seconds, wanted)
      wanted -= seconds
      if seconds > 0 { parts.push((ShareId { point: earlier, index }, seconds)) }
    }
  }

  parts
}
