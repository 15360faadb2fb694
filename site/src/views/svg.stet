// The ring is drawn in centimeters, so its points go into SVG as they are.
import ../rules/geometry { Point }

pub fn polyline(points: [Point]) -> Text { points.map(point => "{point.x},{point.y}").join(" ") }

pub fn placed(point: Point) -> Text { "translate({point.x} {point.y})" }

// For something that's drawn at the origin, facing right.
pub fn posed(point: Point, degrees: F64) -> Text { "{placed(point)} rotate({degrees.to_fixed(0)})" }
