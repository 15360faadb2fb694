// She's behind from the start of a leg that's too fast until she next reaches a keyframe on time,
// or else until the finish. Every signal that's late in that stretch is put down to that leg.
import ./pace { Stop }
import ./signals { Verdict }

pub data LateSignal { keyframe: Size, milliseconds: Int }

// The signals that are late as a result of a leg, in order. A leg that she begins late has none,
// even if it's too fast, since it isn't the one that put her behind.
pub fn late_signals_of(leg: Size, stops: [Stop], verdicts: [Verdict?]) -> List<LateSignal> {
  require leg < stops.size and verdicts.size == stops.size

  if leg == 0 or not stops[leg].is_too_fast or stops[leg - 1].late_by() > 0 { return [] }
  var late = List<LateSignal>()
  for keyframe in leg..stops.size {
    if stops[keyframe].late_by() <= 0 { break }
    if verdicts[keyframe] is some(:late(milliseconds)) {
      late.push(LateSignal { keyframe, milliseconds })
    }
  }

  late
}
