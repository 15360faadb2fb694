// What each flag means, in the handler's own terms.
import fields
import ./phrase { Phrase, naming, plain }
import ./rules/behind { LateSignal }
import ./rules/commitment { Ruling, calls_for }
import ./rules/dog { Dog }
import ./rules/flags { Flag, is_on }
import ./rules/pace { leg_line, speed_needed }
import ./rules/plan { least_commit_distance }
import ./rules/route { Cue, letter }
import ./rules/run { Run }
import ./words

pub data Advice { problem: Phrase, consequence: Text? = none, remedy: Text }

pub Advice is fields.Fields

pub fn advise(run: Run, flag: Flag) -> Advice {
  match flag {
    :too_fast(leg) => Advice {
      problem: match speed_needed(run.stops[leg - 1], run.stops[leg]) {
        some(speed) => plain("{leg_name(leg)} needs {words.speed(speed)}")
        none => plain("{leg_name(leg)} has no time at all")
      },
      consequence: late_as_a_result(run.late_signals(leg)),
      remedy: "That's beyond your top speed. Bring the two closer in the ring, or drag them apart on the timeline.",
    }
    :unseen_signal(keyframe) => advise_on_signal(run, keyframe)
    :hits_obstacle(leg, obstacle) => advise_on_obstacle(run, leg, obstacle)
    :hits_dog(_) => Advice {
      problem: words.whereabouts(run.dog, run.time_of(flag)).led_by("Collision with the dog "),
      remedy: "Get off its line sooner, or wait until it has passed.",
    }
    :missed_turn(turn) => advise_on_turn(run.rulings[turn], run.dog)
  }
}

fn late_as_a_result(signals: [LateSignal]) -> Text? {
  if signals.is_empty() { return none }
  named =
    signals.map(late => "signal {letter(late.keyframe)} by {words.seconds(late.milliseconds)}")
  "Late as a result: {named.join(", ")}"
}

fn advise_on_obstacle(run: Run, leg: Size, obstacle: Size) -> Advice {
  name = naming(run.dog.sections[obstacle].kind.name, obstacle + 1)
  line = leg_line(run.stops, leg)
  if line.from == line.to {
    return Advice {
      problem: name.led_by("Keyframe {letter(leg)} is on "),
      remedy: "Move it clear.",
    }
  }

  // No way round would help a leg that begins or ends on the obstacle.
  ends = [leg - 1, leg].filter(end => is_on(run.stops[end].point, run.dog.track.shapes[obstacle]))
  Advice {
    problem: name.led_by("{leg_name(leg)} runs into "),
    remedy: if ends.is_empty() {
      "Add a keyframe that takes you round it."
    } else {
      "Move {ends.map(letter).join(" and ")} clear of it."
    },
  }
}

fn advise_on_signal(run: Run, keyframe: Size) -> Advice {
  name = "Signal {letter(keyframe)}"
  match run.verdicts[keyframe] else panic("only a signal can be unseen") {
    :in_tunnel => Advice {
      problem: plain("{name} comes while the dog is in a tunnel"),
      remedy: "Give it before the dog goes in, or once it's out.",
    }
    :out_of_view => Advice {
      problem: plain("{name} is out of the dog's view"),
      remedy: "You're behind it. Get further ahead, or signal sooner.",
    }
    :counts | :late(_) => panic("only a signal that the dog can't see is flagged")
  }
}

fn advise_on_turn(ruling: Ruling, dog: Dog) -> Advice {
  (name, kind) = (words.turn_name(ruling.turn), ruling.turn.kind)
  cues = Cue.all.filter(cue => calls_for(kind, cue)).map(cue => "“{cue.label}”").join(" or ")
  (problem, remedy) = match ruling.timing {
    :too_late(keyframe, shortfall) => (
      name.led_by("Signal {letter(keyframe)} is {words.shortfall(shortfall)} too late for the "),
      "The dog has committed by then. Give it sooner, in the stretch that's marked on the timeline.",
    )
    :no_signal => (
      name.led_by("The ").followed_by(" has no signal that counts"),
      "Give {cues} in the stretch that's marked on the timeline, where the dog can see you.",
    )
    :in_time(_) => panic("a turn that's signaled in time isn't flagged")
  }

  if ruling.window(dog) is not none { return Advice { problem, remedy } }
  can_shorten = ruling.commit_distance > least_commit_distance
  or_else = if can_shorten { ", or shorten “Dog commits at”" } else { "" }
  Advice {
    problem,
    remedy: "The dog commits before there's room for a signal. Give it a longer approach to the jump{or_else}.",
  }
}

fn leg_name(leg: Int) -> Text { "Leg {letter(leg - 1)}–{letter(leg)}" }
