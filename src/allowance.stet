// A train doesn't move in the second that a hold lets it go, so the timetable may allow it a few
// more.
import ./causes { Span }
import ./timetable { Allowance }

// Returns a loss's pieces once each hold has taken up to `allowance` of the seconds with no cause
// that come straight after it.
pub fn after_allowance(pieces: [Span], allowance: Allowance) -> List<Span> {
  var allowed = List<Span>()
  for piece in pieces {
    if allowance > 0 and piece.cause is :unknown and allowed.last()?.cause is some(:held(hold)) {
      moved = min(piece.from + allowance, piece.until)
      allowed.push(Span { from: piece.from, until: moved, cause: :moving_off(hold) })
      if moved < piece.until { allowed.push(Span { ..piece, from: moved }) }
    } else {
      allowed.push(piece)
    }
  }

  allowed
}
