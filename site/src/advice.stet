// What each flag means, in the handler's own terms.
import fields
import ./rules/behind { LateSignal }
import ./rules/commitment { Ruling, calls_for }
import ./rules/dog { Dog }
import ./rules/flags { Flag, is_on }
import ./rules/pace { leg_line, speed_needed }
import ./rules/plan { least_commit_distance }
import ./rules/route { Cue, letter }
import ./rules/run { Run }
import ./words

pub data Advice { problem: Text, consequence: Text? = none, remedy: Text }

pub Advice is fields.Fields

pub fn advise(run: Run, flag: Flag) -> Advice {
  match flag {
    :too_fast(leg) => Advice {
      problem: match speed_needed(run.stops[leg - 1], run.stops[leg]) {
        some(speed) => "{leg_name(leg)} needs {words.speed(speed)}"
        none => "{leg_name(leg)} has no time at all"
      },
      consequence: late_as_a_result(run.late_signals(leg)),
      remedy: "That's beyond your top speed. Bring the two closer in the ring, or drag them apart on the timeline.",
    }
    :unseen_signal(keyframe) => advise_on_signal(run, keyframe)
    :hits_obstacle(leg, obstacle) => advise_on_obstacle(run, leg, obstacle)
    :hits_dog(_) => Advice {
      problem: "Collision with the dog {words.whereabouts(run.dog, run.time_of(flag))}",
      remedy: "Get off its line sooner, or wait until it has passed.",
    }
    :missed_turn(turn) => advise_on_turn(run.rulings[turn], run.dog)
  }
}

fn late_as_a_result(signals: [LateSignal]) -> Text? {
  if signals.is_empty() { return none }
  named =
    signals.map(late => "signal {letter(late.keyframe)} by {words.seconds(late.milliseconds)}")
  "Late as a result: {named.join(", ")}"
}

fn advise_on_obstacle(run: Run, leg: Size, obstacle: Size) -> Advice {
  name = "{run.dog.sections[obstacle].kind.name} {obstacle + 1}"
  line = leg_line(run.stops, leg)
  if line.from == line.to {
    return Advice { problem: "Keyframe {letter(leg)} is on {name}", remedy: "Move it clear." }
  }

  // No way round would help a leg that begins or ends on the obstacle.
  ends = [leg - 1, leg].filter(end => is_on(run.stops[end].point, run.dog.track.shapes[obstacle]))
  Advice {
    problem: "{leg_name(leg)} runs into {name}",
    remedy: if ends.is_empty() {
      "Add a keyframe that takes you round it."
    } else {
      "Move {ends.map(letter).join(" and ")} clear of it."
    },
  }
}

fn advise_on_signal(run: Run, keyframe: Size) -> Advice {
  name = "Signal {letter(keyframe)}"
  match run.verdicts[keyframe] else panic("only a signal can be unseen") {
    :in_tunnel => Advice {
      problem: "{name} comes while the dog is in a tunnel",
      remedy: "Give it before the dog goes in, or once it's out.",
    }
    :out_of_view => Advice {
      problem: "{name} is out of the dog's view",
      remedy: "You're behind it. Get further ahead, or signal sooner.",
    }
    :counts | :late(_) => panic("only a signal that the dog can't see is flagged")
  }
}

fn advise_on_turn(ruling: Ruling, dog: Dog) -> Advice {
  turn = ruling.turn
  cues = Cue.all.filter(cue => calls_for(turn.kind, cue)).map(cue => "“{cue.label}”").join(" or ")
  (problem, remedy) = match ruling.timing {
    :too_late(keyframe, shortfall) => (
      "Signal {letter(keyframe)} is {words.shortfall(shortfall)} too late for the {words.turn_name(turn)}",
      "The dog has committed by then. Give it sooner, in the stretch that's marked on the timeline.",
    )
    :no_signal => (
      "The {words.turn_name(turn)} has no signal that counts",
      "Give {cues} in the stretch that's marked on the timeline, where the dog can see you.",
    )
    :in_time(_) => panic("a turn that's signaled in time isn't flagged")
  }

  if ruling.window(dog) is not none { return Advice { problem, remedy } }
  can_shorten = ruling.commit_distance > least_commit_distance
  or_else = if can_shorten { ", or shorten “Dog commits at”" } else { "" }
  Advice {
    problem,
    remedy: "The dog commits before there's room for a signal. Give it a longer approach to the jump{or_else}.",
  }
}

fn leg_name(leg: Int) -> Text { "Leg {letter(leg - 1)}–{letter(leg)}" }
