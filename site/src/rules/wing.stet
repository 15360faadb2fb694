// Which wing the dog goes round at a turn. That's read off its track, and not taken on trust from
// the pathfinder.
import ./route { Side }
import ./track { Blocked, Track }
import ./turn { Turn }

// The dog goes round `wing` by crossing the jump's line on this step of its track.
pub data Rounding { turn: Turn, step: Size, wing: Side }

// A backside's wing is where the dog last crosses the line before the jump, and a wrap's is where
// it first crosses after.
pub spec fn goes_round(track: Track, rounding: Rounding) -> Bool {
  (turn, at) = (rounding.turn, rounding.step)
  if turn.jump >= track.passages.size or at >= track.steps.size { return false }
  leap = track.passages[turn.jump]
  turn.line.is_crossed_on(rounding.wing, track.steps[at]) and match turn.kind {
    :backside => at < leap.enter
      and every i in at + 1..leap.enter { not turn.line.is_crossed_by(track.steps[i]) }
    :wrap => leap.leave < at
      and every i in leap.leave + 1..at { not turn.line.is_crossed_by(track.steps[i]) }
  }
}

// Fails if the dog goes round a wing other than the one that she chose.
pub fn rounding_of(track: Track, turn: Turn) -> Rounding {
  claim if succeeds { result.turn == turn and goes_round(track, result) }
  claim if succeeds and turn.chosen is some(chosen) { result.wing == chosen }

  // No track that goes round her wing is refused.
  claim if fails {
    turn.chosen is some(chosen) and any step in 0..track.steps.size {
      goes_round(track, Rounding { turn, step, wing: if chosen == :left { :right } else { :left } })
    }
  }

  leap = track.passages[turn.jump]
  found = match turn.kind {
    :backside => track.steps[..leap.enter].find_last_where(step => turn.line.is_crossed_by(step))
    :wrap => track.steps[leap.leave + 1..]
      .find_where(step => turn.line.is_crossed_by(step))
      .map(later => leap.leave + 1 + later)
  }

  step = found else panic("a turn has an obstacle on the other side of its line")
  wing = turn.line.side_crossed(track.steps[step]) else panic("this step crosses the line")
  if turn.chosen is some(chosen) and chosen != wing { fail Blocked { number: turn.jump + 1 } }
  Rounding { turn, step, wing }
}
