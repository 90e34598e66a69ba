// The seconds that a train lost at one point, and what each was lost to.
import ./causes { Cause }
import ./holds { Hold }
import ./ranges { Range, are_within, seconds_in, take_newest }

pub data ShareId { point: Size, index: Size }

// Some of a loss's seconds, which have one cause.
pub data Share {
  seconds: Int,
  incident: Size? = none,  // Where it all began. It's unexplained if this is none.
  hold: Hold? = none,
  parent: ShareId? = none,   // The earlier delay that the hold passed on.
  ruled: Bool = false,       // Whether a ruling took just these seconds.
  moving_off: Bool = false,  // Whether these are the allowance for the wait just before.
}

pub fn Share.begins_unexplained(self) -> Bool { @incident is none and @parent is none }

// What these seconds were lost to at their own point, wherever that began.
pub spec fn Share.cause(self) -> Cause {
  if @ruled { return :ruled(@incident) }
  if @hold is some(hold) {
    return if @moving_off { :moving_off(hold) } else { :held(hold) }
  }

  if @incident is some(incident) { :incident(incident) } else { :unknown }
}

// Whether each share that's for moving off comes straight after a wait, and is just like one of
// that wait's shares.
pub spec fn follow_their_waits(shares: [Share]) -> Bool {
  every index, share in shares {
    if share.moving_off {
      shares.get(index - 1) is some(wait)
        and not wait.moving_off
        and wait.hold == share.hold
        and any earlier in 0..index { moves_off_from(share, shares[earlier]) }
    }
  }
}

spec fn moves_off_from(share: Share, wait: Share) -> Bool {
  not wait.moving_off
    and (share.incident, share.hold, share.parent) == (wait.incident, wait.hold, wait.parent)
}

// Some seconds in a row of a loss, which are all in the share at this position. A day can have
// tens of millions of these, so they're kept small.
pub data Stretch { share: u32, seconds: u32 }

spec fn length(stretches: [Stretch]) -> Int { stretches.sum(each => Int(each.seconds)) }

// The unexplained share at this position was passed on from the late train's unexplained seconds
// `from..until`, counted from its oldest. A wait that leaves some out has a source on each side.
pub data Source { share: Size, from: Int, until: Int }

// A wait has one share for each incident, so `shares` only go by their first seconds. `stretches`
// has all of the seconds in order, and `sources` is for finding their origins.
pub type Loss {
  pub readonly seconds: Int = 0,
  pub readonly shares: List<Share> = [],
  pub readonly stretches: List<Stretch> = [],
  pub readonly sources: List<Source> = [],
  pub readonly unexplained_so_far: Int = 0,  // In this loss and its train's earlier ones.
}
  claim @shares.sum(share => share.seconds) == @seconds and length(@stretches) == @seconds

// Returns an empty loss, for a train whose earlier ones have this many unexplained seconds.
pub fn Loss.new(unexplained_so_far: Int) -> Loss { Loss { unexplained_so_far } }

// Whether both the last share and the last second have this cause.
pub spec fn Loss.ends_with(self, cause: Cause) -> Bool {
  last = @stretches.last() else return false
  last.share < @shares.size
    and @shares[last.share].cause() == cause
    and @shares[@shares.size - 1].cause() == cause
}

// Adds a share whose seconds are all in a row.
pub fn Loss.add(edit self, take share: Share) {
  @seconds += share.seconds
  if share.incident is none { @unexplained_so_far += share.seconds }
  @stretches.push(Stretch { share: u32(@shares.size), seconds: u32(share.seconds) })
  @shares.push(share)
}

// Moving off counts as the last second of the wait before it does.
pub fn Loss.add_moving_off(edit self, seconds: Int) {
  last_second = @shares[@stretches[@stretches.size - 1].share]
  @add(Share { ..last_second, seconds, moving_off: true })
}

// Some seconds in a row of a late train's share. `unexplained_before` is how many unexplained
// seconds that train had lost before them.
pub data Part { id: ShareId, incident: Size?, seconds: Int, unexplained_before: Int }

// Whether the part is some of one of its shares, where `point` is the loss's own.
pub spec fn Loss.has_part(self, point: Size, part: Part) -> Bool {
  part.seconds > 0
    and part.id.point == point
    and @shares.get(part.id.index) is some(share)
    and share.incident == part.incident
}

// Takes the `wanted` seconds that are in this loss, and adds them to `parts` from the newest. The
// loss is at `point`, and has its train's seconds up to `until`. None that's wanted is newer.
pub fn Loss.find_parts(
  self,
  point: Size,
  until: Int,
  edit wanted: List<Range>,
  edit parts: List<Part>,
) {
  spec oldest = (old wanted).first()?.from else 0
  proved require are_within(wanted, oldest, until)
  claim are_within(wanted, oldest, until - @seconds)
  claim parts.sum(part => part.seconds) + seconds_in(wanted)
    == (old parts).sum(part => part.seconds) + seconds_in(old wanted)
  claim every part in parts { (old parts).has(part) or @has_part(point, part) }

  var from = until, unexplained = @unexplained_so_far
  for at, stretch in reverse @stretches {
    invariant from == until - length(@stretches[at..]) and are_within(wanted, oldest, from)

    newest = wanted.last() else return
    if newest.until <= until - @seconds { return }
    (id, incident) = (ShareId { point, index: stretch.share }, @shares[stretch.share].incident)
    from -= stretch.seconds
    if incident is none { unexplained -= stretch.seconds }
    while take_newest(edit wanted, from) is some(range) {
      invariant are_within(wanted, oldest, from + stretch.seconds)

      unexplained_before = unexplained + if incident is none { range.from - from } else { 0 }
      parts.push(Part { id, incident, seconds: range.seconds(), unexplained_before })
    }
  }
}

fn Part.child(self, seconds: Int, hold: Hold) -> Share {
  Share { seconds, incident: @incident, hold, parent: @id }
}

// Adds a wait that passes on these parts, which are given from the newest. It gets one share for
// each incident, whose parent is its oldest part's. Otherwise every small loss along a queue of
// trains would be a share in all that follow it.
pub fn Loss.add_wait(edit self, hold: Hold, parts: [Part]) {
  proved require every part in parts { part.seconds > 0 }

  spec before = (old @shares).size
  claim (old @shares).is_prefix_of(@shares)
  claim @shares[before..].sum(share => share.seconds) == parts.sum(part => part.seconds)
  claim every share in @shares[before..] {
    share.seconds > 0 and any part in parts { share == part.child(share.seconds, hold) }
  }

  claim parts.is_empty() or @ends_with(:held(hold))

  var stretches = List<Stretch>(), positions = Map<Size?, Size>()
  for done, part in reverse parts {
    invariant (old @shares).is_prefix_of(@shares) and @stretches == old @stretches
    invariant @seconds == old @seconds + length(stretches)
    invariant length(stretches) == parts[done..].sum(each => each.seconds)
    invariant @shares[before..].sum(share => share.seconds) == length(stretches)
    invariant every _, position in positions { before <= position < @shares.size }
    invariant every each in stretches { before <= each.share < @shares.size }
    invariant every share in @shares[before..] { share.cause() == :held(hold) }
    invariant every share in @shares[before..] {
      share.seconds > 0 and any each in parts { share == each.child(share.seconds, hold) }
    }

    position = positions.get_or_insert(part.incident, @shares.size)
    if position == @shares.size {
      @shares.push(part.child(part.seconds, hold))
    } else {
      @shares[position].seconds += part.seconds
    }

    @seconds += part.seconds
    add_stretch(edit stretches, Stretch { share: u32(position), seconds: u32(part.seconds) })
    if part.incident is none {
      @unexplained_so_far += part.seconds
      add_source(edit @sources, position, part)
    }
  }

  // Adding them all at once leaves a long list no spare room.
  @stretches.append(stretches)
}

// A little lateness can cost a long wait, so all of a missed turn goes to the main cause of the
// train's own `lateness`, which is given from the newest.
pub fn Loss.add_missed_turn(edit self, hold: Hold, seconds: Int, lateness: [Part]) {
  proved require lateness.size > 0

  main = main_cause(lateness)
  if main.incident is none { add_source(edit @sources, @shares.size, main) }
  @add(main.child(seconds, hold))
}

// Returns the oldest part of the incident that has the most seconds, with all of those seconds. A
// tie goes to the oldest.
fn main_cause(parts: [Part]) -> Part {
  proved require parts.size > 0
  claim any part in parts { part.id == result.id and part.incident == result.incident }

  var totals = Map<Size?, Part>()
  for part in reverse parts {
    totals.get_or_insert(part.incident, Part { ..part, seconds: 0 }).seconds += part.seconds
  }

  largest(totals.values())
}

fn largest(parts: [Part]) -> Part {
  proved require parts.size > 0
  claim never panics
  claim parts.has(result)

  parts.max_by(part => part.seconds) else panic("its callers prove that there's a part")
}

fn add_stretch(edit stretches: List<Stretch>, next: Stretch) {
  claim length(stretches) == length(old stretches) + next.seconds

  if edit stretches.last() is some(last) and last.share == next.share {
    last.seconds += next.seconds
  } else {
    stretches.push(next)
  }
}

fn add_source(edit sources: List<Source>, share: Size, part: Part) {
  (from, until) = (part.unexplained_before, part.unexplained_before + part.seconds)
  if edit sources.last() is some(last) and last.share == share and last.until == from {
    last.until = until
  } else {
    sources.push(Source { share, from, until })
  }
}
