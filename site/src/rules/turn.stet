// Wraps and backsides, which are the jumps where the dog has to go round a wing.
import ./line { Line, line_of }
import ./obstacle { Obstacle }
import ./route { Side }
import ./vector { Vector }

// The other obstacle has to be at least this many centimeters over a jump's line.
pub const least_overshoot = 100

// These are in the order that the dog makes them.
pub table TurnKind | label: Str {
  backside         | "Backside"
  wrap             | "Wrap"
}

// `jump` is an index into the plan's obstacles. If no wing is `chosen`, the dog goes the shorter
// way.
pub data Turn { jump: Size, kind: TurnKind, line: Line, chosen: Side? = none }

pub fn chosen_wing(jump: Obstacle, kind: TurnKind) -> Side? {
  match kind {
    :backside => jump.backside_wing
    :wrap => jump.wrap_wing
  }
}

pub fn choose_wing(edit jump: Obstacle, kind: TurnKind, wing: Side?) {
  match kind {
    :backside => jump.backside_wing = wing
    :wrap => jump.wrap_wing = wing
  }
}

pub fn turns_of(obstacles: [Obstacle]) -> List<Turn> {
  var turns = List<Turn>()
  for jump in 0..obstacles.size {
    for kind in TurnKind.all {
      if turn_at(obstacles, jump, kind) is some(turn) { turns.push(turn) }
    }
  }

  turns
}

pub fn turn_at(obstacles: [Obstacle], jump: Size, kind: TurnKind) -> Turn? {
  if not is_turn(obstacles, jump, kind) { return none }
  Turn { jump, kind, line: line_of(obstacles[jump]), chosen: chosen_wing(obstacles[jump], kind) }
}

pub fn is_turn(obstacles: [Obstacle], i: Size, kind: TurnKind) -> Bool {
  jump = obstacles[i]
  if jump.kind != :jump { return false }
  match kind {
    :backside => i > 0 and is_over_line(jump, obstacles[i - 1], 1.0)
    :wrap => i + 1 < obstacles.size and is_over_line(jump, obstacles[i + 1], -1.0)
  }
}

// With a `sign` of 1, this asks whether the dog leaves `other` beyond the jump's line. With -1, it
// asks whether the dog enters it behind the line.
fn is_over_line(jump: Obstacle, other: Obstacle, sign: F64) -> Bool {
  end = other.place_at(if other.kind == :tunnel { sign * other.reach() } else { 0.0 })
  (way, forward) = (end - Vector.at(jump.center), Vector.facing(F64(jump.heading)))

  // The cosine of 60° comes out a hair off a half, but half a centimeter always rounds up.
  (sign * (way.x * forward.x + way.y * forward.y)).round_to(6).round() >= F64(least_overshoot)
}
