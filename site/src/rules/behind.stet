// She's behind from the start of a leg that's too fast until she next reaches a keyframe on time,
// or else until the finish. Every signal that's late in that time is put down to that leg.
import ./pace { Stop }
import ./signals { Verdict }

pub data LateSignal { keyframe: Size, milliseconds: Int }

// She begins this leg on time, it's too fast, and she's late at every keyframe from its end to this
// one.
pub spec fn puts_her_behind(stops: [Stop], leg: Int, keyframe: Int) -> Bool {
  1 <= leg <= keyframe < stops.size
    and stops[leg].is_too_fast
    and stops[leg - 1].arrives <= stops[leg - 1].due
    and every i in leg..=keyframe { stops[i].arrives > stops[i].due }
}

// These are just the late signals that the leg is to blame for, once each and in order.
pub spec fn are_late_signals_of(
  leg: Int,
  stops: [Stop],
  verdicts: [Verdict?],
  signals: [LateSignal],
) -> Bool {
  (every late in signals {
    puts_her_behind(stops, leg, late.keyframe)
      and late.keyframe < verdicts.size
      and verdicts[late.keyframe] == :late(late.milliseconds)
  })
    and (every i, verdict in verdicts {
      if puts_her_behind(stops, leg, i) and verdict is some(:late(_)) {
        any late in signals { late.keyframe == i }
      }
    })
    and every later in 0..signals.size {
      every earlier in 0..later { signals[earlier].keyframe < signals[later].keyframe }
    }
}

// The signals that are late as a result of a leg, in order. A leg that she begins late has none,
// even if it's too fast, since it isn't the one that put her behind.
pub fn late_signals_of(leg: Size, stops: [Stop], verdicts: [Verdict?]) -> List<LateSignal> {
  require leg < stops.size and verdicts.size == stops.size
  claim are_late_signals_of(leg, stops, verdicts, result)
  claim never panics

  if leg == 0 or not stops[leg].is_too_fast or stops[leg - 1].is_late() { return [] }
  var late = List<LateSignal>()
  for keyframe in leg..stops.size {
    if not stops[keyframe].is_late() { break }
    if verdicts[keyframe] is some(:late(milliseconds)) {
      late.push(LateSignal { keyframe, milliseconds })
    }
  }

  late
}
