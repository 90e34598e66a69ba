// A train doesn't move in the second that a hold lets it go, so the timetable may allow it a few
// more.
import ./causes { Cause, Span, run_on_from, seconds_ranked, seconds_to }
import ./day { Day }
import ./timetable { Allowance }

// Whether each piece that's for moving off comes straight after its hold's.
pub spec fn follow_their_holds(pieces: [Span]) -> Bool {
  every index, piece in pieces {
    if piece.cause is :moving_off(hold) { pieces.get(index - 1)?.cause == :held(hold) }
  }
}

// Whether the piece's first seconds are for moving off, if it had no cause and came after a hold.
spec fn has_allowance(allowed: [Span], before: Cause, piece: Span, allowance: Int) -> Bool {
  :held(hold) = before else return true
  allowance == 0 or piece.cause is not :unknown or any each in allowed {
    each.cause == :moving_off(hold)
      and each.from == piece.from
      and each.until - each.from == min(allowance, piece.until - piece.from)
  }
}

// Returns a loss's pieces once each hold has taken up to `allowance` of the seconds with no cause
// that come straight after it.
pub fn after_allowance(pieces: [Span], allowance: Allowance) -> List<Span> {
  spec start = pieces.first()?.from else 0
  proved require run_on_from(pieces, start),
    every piece in pieces { piece.cause is not :moving_off(_) }
  claim if allowance == 0 { result == pieces }

  // It changes neither how much was lost, nor any second that had a cause.
  claim run_on_from(result, start)
  claim result.sum(piece => piece.until - piece.from)
    == pieces.sum(piece => piece.until - piece.from)
  claim every piece in pieces { piece.cause is :unknown or result.has(piece) }
  claim every incident: Size {
    seconds_to(result, :incident(incident)) == seconds_to(pieces, :incident(incident))
  }

  claim every day: Day {
    every weakest in 1..=4 {
      seconds_ranked(day, result, weakest) == seconds_ranked(day, pieces, weakest)
    }
  }

  // Each hold gets its allowance, and no more.
  claim follow_their_holds(result)
  claim every piece in result {
    match piece.cause {
      :moving_off(_) => piece.until - piece.from <= allowance
      :unknown => true
      else => pieces.has(piece)
    }
  }

  claim every index in 1..pieces.size {
    has_allowance(result, pieces[index - 1].cause, pieces[index], allowance)
  }

  var allowed = List<Span>()
  for done, piece in pieces {
    invariant allowed.last()?.until == pieces[..done].last()?.until
    invariant if pieces[..done].last()?.cause is some(:held(hold)) {
      allowed.last()?.cause == :held(hold)
    }

    if allowance > 0 and piece.cause is :unknown and allowed.last()?.cause is some(:held(hold)) {
      moved = min(piece.from + allowance, piece.until)
      allowed.push(Span { from: piece.from, until: moved, cause: :moving_off(hold) })
      if moved < piece.until { allowed.push(Span { ..piece, from: moved }) }
    } else {
      allowed.push(piece)
    }
  }

  allowed
}
