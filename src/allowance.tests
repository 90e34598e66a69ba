import ./causes { Cause }
import ./holds { Hold }

fn held_by(by: Size) -> Cause {
  :held(Hold { relation: :connection, reason: :late_train, by, from: 0, until: 1000 })
}

// Lays these seconds end to end, and describes them once they've had the allowance.
fn allowed(allowance: Allowance, loss: [(Int, Cause)]) -> List<Text> {
  var pieces = List<Span>(), from = 0
  for (seconds, cause) in loss {
    pieces.push(Span { from, until: from + seconds, cause })
    from += seconds
  }

  after_allowance(pieces, allowance).map(piece => match piece.cause {
    :held(hold) => "{piece.seconds()} held by {hold.by}"
    :moving_off(hold) => "{piece.seconds()} after {hold.by}"
    :incident(_) => "{piece.seconds()} incident"
    :unknown => "{piece.seconds()} unknown"
    :ruled(_) => panic("rulings come later")
  })
}

test "a hold takes the first seconds with no cause that follow it, up to the allowance" {
  loss = [(60, held_by(1)), (30, Cause.unknown)]
  expect allowed(0, loss) == ["60 held by 1", "30 unknown"]
  expect allowed(29, loss) == ["60 held by 1", "29 after 1", "1 unknown"]
  expect allowed(each(30, 120), loss) == ["60 held by 1", "30 after 1"]
}

test "each hold has its own allowance, which stops at the next cause" {
  expect allowed(20, [(60, held_by(1)), (5, :unknown), (60, held_by(2)), (30, :unknown)])
    == ["60 held by 1", "5 after 1", "60 held by 2", "20 after 2", "10 unknown"]
  expect allowed(20, [(60, held_by(1)), (60, held_by(2)), (50, :unknown)])
    == ["60 held by 1", "60 held by 2", "20 after 2", "30 unknown"]
}

test "there's no allowance before a hold, or after an incident" {
  expect allowed(20, [(15, :unknown), (60, held_by(1)), (5, :incident(0)), (10, :unknown)])
    == ["15 unknown", "60 held by 1", "5 incident", "10 unknown"]
}
