// Wraps and backsides, which are the jumps where the dog has to go round a wing.
import ./line { Line, line_of }
import ./obstacle { Obstacle }
import ./route { Side }
import ./vector { Vector }

// These are in the order that the dog makes them. The other obstacle has to be at least
// `least_overshoot` centimeters over the jump's line.
pub table TurnKind | label: Str | least_overshoot: Int {
  backside         | "Backside" | 250
  wrap             | "Wrap"     | 100
}

// `jump` is an index into the plan's obstacles. If no wing is `chosen`, it's the dog's choice.
pub data Turn { jump: Size, kind: TurnKind, line: Line, chosen: Side? = none }

pub fn chosen_wing(jump: Obstacle, kind: TurnKind) -> Side? {
  match kind {
    :backside => jump.backside_wing
    :wrap => jump.wrap_wing
  }
}

pub fn choose_wing(edit jump: Obstacle, kind: TurnKind, wing: Side?) {
  match kind {
    :backside => jump.backside_wing = wing
    :wrap => jump.wrap_wing = wing
  }
}

// The turn is one of this course's, with its own jump's line and the wing that she chose for it.
pub spec fn is_turn_of(obstacles: [Obstacle], turn: Turn) -> Bool {
  jump = obstacles.get(turn.jump) else return false
  jump.kind == :jump
    and is_turn(obstacles, turn.jump, turn.kind)
    and turn.line == line_of(jump)
    and turn.chosen == (if turn.kind == :wrap { jump.wrap_wing } else { jump.backside_wing })
}

pub spec fn comes_before(first: Turn, second: Turn) -> Bool {
  first.jump < second.jump
    or (first.jump == second.jump and first.kind == :backside and second.kind == :wrap)
}

// These are all of the course's turns, each once, in the order that the dog makes them.
pub spec fn are_turns_of(obstacles: [Obstacle], turns: [Turn]) -> Bool {
  opaque

  (every turn in turns { is_turn_of(obstacles, turn) })
    and (every i in 1..turns.size { comes_before(turns[i - 1], turns[i]) })
    and lists_turns_before(obstacles.size, obstacles, turns)
}

spec fn lists_turns_before(end: Int, obstacles: [Obstacle], turns: [Turn]) -> Bool {
  every jump in 0..min(end, obstacles.size) {
    every kind: TurnKind {
      if is_turn(obstacles, jump, kind) {
        any turn in turns { turn.jump == jump and turn.kind == kind }
      }
    }
  }
}

pub fn turns_of(obstacles: [Obstacle]) -> List<Turn> {
  claim are_turns_of(obstacles, result)

  var turns = List<Turn>()
  for jump in 0..obstacles.size {
    invariant every turn in turns { turn.jump < jump and is_turn_of(obstacles, turn) }
    invariant every i in 1..turns.size { comes_before(turns[i - 1], turns[i]) }
    invariant lists_turns_before(jump, obstacles, turns)

    if turn_at(obstacles, jump, :backside) is some(backside) { turns.push(backside) }
    if turn_at(obstacles, jump, :wrap) is some(wrap) { turns.push(wrap) }
  }

  turns
}

pub fn turn_at(obstacles: [Obstacle], jump: Size, kind: TurnKind) -> Turn? {
  claim (result is not none) == is_turn(obstacles, jump, kind)
  claim if result is some(turn) {
    turn.jump == jump and turn.kind == kind and is_turn_of(obstacles, turn)
  }

  if not is_turn(obstacles, jump, kind) { return none }
  Turn { jump, kind, line: line_of(obstacles[jump]), chosen: chosen_wing(obstacles[jump], kind) }
}

pub fn is_turn(obstacles: [Obstacle], i: Size, kind: TurnKind) -> Bool {
  jump = obstacles[i]
  if jump.kind != :jump { return false }
  least = F64(kind.least_overshoot)
  match kind {
    :backside => i > 0 and overshoot(jump, obstacles[i - 1], 1.0) >= least
    :wrap => i + 1 < obstacles.size and overshoot(jump, obstacles[i + 1], -1.0) >= least
  }
}

// With a `sign` of 1, this is how far beyond the jump's line the dog leaves `other`. With -1, it's
// how far behind the line the dog enters it.
fn overshoot(jump: Obstacle, other: Obstacle, sign: F64) -> F64 {
  end = other.place_at(if other.kind == :tunnel { sign * other.reach() } else { 0.0 })
  (way, forward) = (end - Vector.at(jump.center), Vector.facing(F64(jump.heading)))

  // The cosine of 60° comes out a hair off a half, but half a centimeter always rounds up.
  (sign * (way.x * forward.x + way.y * forward.y)).round_to(6).round()
}
