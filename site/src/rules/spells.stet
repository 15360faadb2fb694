// The run cut up by the side that the dog is on, for the timeline's bands and her route's colors.
import ./frame { moment_of }
import ./geometry { Point }
import ./pace { place_at }
import ./route { Side }
import ./run { Run }

// A length of time for which the dog stays on one side.
pub data Spell { side: Side, from: Int, to: Int }

pub fn spells_of(run: Run) -> List<Spell> {
  var spells = List<Spell>()
  for i, known in run.sides {
    side = known else continue
    if i > 0 and run.sides[i - 1] == known { continue }
    if edit spells.last() is some(last) { last.to = moment_of(i, run.dog) }
    spells.push(Spell { side, from: moment_of(i, run.dog), to: run.dog.duration() })
  }

  spells
}

// The line that she runs during the spell.
pub fn Spell.trail(self, run: Run) -> List<Point> {
  corners = run.stops.filter(stop => @from < stop.arrives < @to).map(stop => stop.point)
  [place_at(run.stops, @from)] + corners + [place_at(run.stops, @to)]
}
