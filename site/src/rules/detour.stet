// Keeps the search for the dog's line to a wing that she has chosen. Fencing off the other wing
// wouldn't do, since the dog may have to pass that too, once it's round the chosen one.
import ./geometry { Point, Segment, joined }
import ./route { Side }
import ./turn { Turn }

// How far round the jump the dog is from its leap. That's counted forward in time for a wrap, and
// backward for a backside.
pub type Stage = not_round | round | past_other_wing

// Each row can be read in both directions, so this serves for both kinds of turn.
table after_crossing(stage: Stage, is_by_chosen_wing: Bool) -> Stage? {
  :not_round       | true  => :round
  :round           | true  => :not_round
  :round           | false => :past_other_wing
  :past_other_wing | false => :round
  _                | _     => none
}

// The search has to begin at the `first` stage, and end at the `last`.
pub type Detour { turn: Turn, wing: Side, pub readonly first: Stage, pub readonly last: Stage }

// The search runs from the end of the `landing` stride to the start of the `takeoff` stride.
pub fn detour_for(turn: Turn, landing: [Point], takeoff: [Point]) -> Detour? {
  (first, last) = match turn.kind {
    :backside => (Stage.round, Stage.not_round)
    :wrap => (Stage.not_round, Stage.round)
  }

  var detour = Detour { turn, wing: try turn.chosen, first, last }
  detour.first = detour.after_stride(first, landing)
  detour.last = detour.after_stride(last, takeoff.reversed())
  detour
}

fn Detour.after_stride(self, stage: Stage, stride: [Point]) -> Stage {
  step = joined(stride).first() else return stage
  @after(stage, step) else panic("a stride leads away from its own jump's line")
}

// This is none if the step goes round the wrong way.
pub fn Detour.after(self, stage: Stage, step: Segment) -> Stage? {
  side = @turn.line.side_crossed(step) else return stage
  after_crossing(stage, side == @wing)
}

// Every way that the dog can be at a point, with a stage for each of the detours.
pub fn stages_at(point: Point, detours: [Detour]) -> List<List<Stage>> {
  var ways: List<List<Stage>> = [[]]
  for detour in detours {
    ways = ways.flat_map(way => detour.stages_at(point).map(stage => way + [stage]))
  }

  ways
}

fn Detour.stages_at(self, point: Point) -> List<Stage> {
  is_on_leap_side = (@turn.line.ahead(point) > 0) == (@turn.kind == :wrap)
  if is_on_leap_side { [:not_round, :past_other_wing] } else { [:round] }
}
