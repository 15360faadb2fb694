// The obstacle that's selected, and what can be done to the course.
import widgets/toasts
import ../rules/geometry { Point }
import ../rules/obstacle { Kind, Obstacle }
import ../rules/placing
import ../rules/plan { max_obstacles }
import ./document

var chosen_id: Int? = none

pub live selected: Size? = if @chosen_id is some(id) { document.plan.find(id) } else { none }

pub fn select(id: Int) { @chosen_id = id }
pub fn deselect() { @chosen_id = none }

pub fn add(kind: Kind) { add_at(kind, placing.free_place(document.plan.obstacles)) }

pub fn add_at(kind: Kind, point: Point) {
  if document.plan.is_full() {
    return toasts.show("The ring is full at {max_obstacles} obstacles.")
  }

  obstacle = placing.next_obstacle(document.plan.obstacles, kind, point)
  document.change(plan => plan.add_obstacle(obstacle))
  @chosen_id = document.plan.obstacles.last()?.id
}

pub fn preview(make_change: fn(edit Obstacle)) {
  index = @selected else return
  document.preview(plan => plan.change_obstacle(index, make_change))
}

pub fn change(make_change: fn(edit Obstacle)) {
  preview(make_change)
  document.keep()
}

pub fn remove() {
  index = @selected else return
  before = document.plan.route.keyframes.size
  document.change(plan => plan.remove_obstacle(index))
  lost = before - document.plan.route.keyframes.size

  // There's nothing to undo if another tab's plan was found, and the deletion was dropped.
  if lost > 0 and document.can_undo {
    toasts.show(
      "That also removed {lost.with_noun("keyframe")} on the way to it. You can undo this."
    )
  }
}
