// Chooses where to kill.
import ./stages { Point, Stage }

// Up to `per_stage` points in every stage, so that a step that happens once is never crowded out by
// one that happens for each employee.
pub fn kill_points(event_counts: Map<Stage, Int>, per_stage: Size) -> List<Point> {
  var points = List<Point>()
  for stage, count in event_counts {
    for occurrence in spread(count, per_stage) { points.push(Point { stage, occurrence }) }
  }

  points
}

// Up to `wanted` numbers from 1 to `count`, evenly spaced, beginning with the first and ending with
// the last.
fn spread(count: Int, wanted: Size) -> List<Int> {
  chosen = min(count, wanted)
  List.filled_by(chosen, index => if index == 0 {
    1
  } else {
    1 + index * (count - 1) / (chosen - 1)
  })
}
