// Random courses whose obstacles stand apart. Each test has a grid of its own, since how far apart
// they stand decides what it may expect.
import ./geometry { Offset, Point }
import ./obstacle { Bend, Heading, Kind, Obstacle }
import ./route { Side }

// The sites begin at `corner`, and are `across` and `down` centimeters apart.
pub data Grid { columns: Int, rows: Int, corner: Point, across: Int, down: Int }

// An obstacle, and which of the free sites it takes.
pub data Pick { site: u8, kind: Kind, heading: Heading, bend: Bend }

// Any picks that are left once the grid is full are ignored.
pub fn Grid.scatter(self, picks: [Pick]) -> List<Obstacle> {
  var sites = List.filled_by(@columns * @rows, i => Point {
    x: @corner.x + i % @columns * @across,
    y: @corner.y + i / @columns * @down,
  })

  var obstacles = List<Obstacle>()
  for pick in picks {
    if sites.is_empty() { break }
    center = sites.remove(Int(pick.site) % sites.size)
    obstacles.push(Obstacle(pick.kind, center, pick.heading, pick.bend))
  }

  obstacles
}

pub type Nudge = Int where -100 <= it <= 100

// Moves each obstacle off its site, across and down.
pub fn nudged(take obstacles: List<Obstacle>, nudges: [(Nudge, Nudge)]) -> List<Obstacle> {
  for i, (x, y) in nudges {
    obstacles[i].center = obstacles[i].center.moved(Offset { x, y })
  }

  obstacles
}

// Chooses each obstacle's wings, for a backside and for a wrap.
pub fn with_wings(take obstacles: List<Obstacle>, wings: [(Side?, Side?)]) -> List<Obstacle> {
  for i, (backside_wing, wrap_wing) in wings {
    obstacles[i] = Obstacle { ..obstacles[i], backside_wing, wrap_wing }
  }

  obstacles
}
