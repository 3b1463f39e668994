// Chooses where to kill.
import ./progress { Aim, Point, Steps }
import ./stages { Stage }

pub type Count = Int where it >= 0
pub type KillCount = Int where it >= 1

// A stage of file changes has a row: its middle 4 × (kills - 1) points, or all of them if it has no
// more than that.
spec fn is_in_row(number: Int, stage: Stage, count: Int, kills: Int) -> Bool {
  size = 4 * (kills - 1)
  first = (count - size) / 2 + 1
  stage.action is not :printed
    and if count <= size { 1 <= number <= count } else { first <= number < first + size }
}

spec fn has_point(points: [Point], stage: Stage, number: Int) -> Bool {
  any point in points { point.stage == stage and point.occurrence == number }
}

spec fn is_rising(points: [Point]) -> Bool {
  every later in 0..points.size {
    every earlier in 0..later {
      points[earlier].stage != points[later].stage
        or points[earlier].occurrence < points[later].occurrence
    }
  }
}

// Every stage gets its own points, so that a step that happens once is never crowded out by one
// that happens for each employee.
pub fn kill_points(event_counts: Map<Stage, Int>, kills: KillCount) -> List<Point> {
  // Each stage has its evenly spaced points and its row, and no others.
  claim every stage, count in event_counts {
    every number in spread(count, kills) { has_point(result, stage, number) }
  }

  claim every stage, count in event_counts {
    every number in 1..=count {
      if is_in_row(number, stage, count, kills) { has_point(result, stage, number) }
    }
  }

  claim every point in result {
    event_counts.get(point.stage) is some(count)
      and (spread(count, kills).has(point.occurrence)
        or is_in_row(point.occurrence, point.stage, count, kills))
  }

  // Each stage's points rise, so none is chosen twice.
  claim is_rising(result)

  var points = List<Point>()
  for stage, count in event_counts {
    invariant every point in points { not _rest.has(point.stage) }
    invariant is_rising(points)

    points.append(points_in(stage, count, kills))
  }

  points
}

// However often a loop goes round, and wherever it begins, each of its steps gets a kill if it
// fills the row and is no longer than that.
pub proof fn no_step_of_a_loop_is_missed(
  event_counts: Map<Stage, Int>,
  kills: KillCount,
  stage: Stage,
  loop_size: Int,
  step: Int,
) {
  require event_counts.has(stage), stage.action is not :printed
  require 0 <= step < loop_size <= min(4 * (kills - 1), event_counts[stage])
  claim if kill_points(event_counts, kills) returns points {
    any point in points {
      point.stage == stage
        and is_in_row(point.occurrence, stage, event_counts[stage], kills)
        and point.occurrence % loop_size == step
    }
  }

  // The row reaches the step within its first `loop_size` points.
  count = event_counts[stage]
  first = max(count - 4 * (kills - 1), 0) / 2 + 1
  number = first + (step - first).floor_mod(loop_size)
  prove is_in_row(number, stage, count, kills)
}

fn points_in(stage: Stage, count: Int, kills: KillCount) -> List<Point> {
  claim every number in spread(count, kills) { has_point(result, stage, number) }
  claim every number in 1..=count {
    if is_in_row(number, stage, count, kills) { has_point(result, stage, number) }
  }

  claim every point in result {
    point.stage == stage
      and (spread(count, kills).has(point.occurrence)
        or is_in_row(point.occurrence, stage, count, kills))
  }

  claim is_rising(result)

  numbers = Set.of(spread(count, kills) + row(stage, count, kills))
  numbers.keys().sorted().map(occurrence => Point { stage, occurrence })
}

// Spaced points can all fall on the same few steps of a loop, and consecutive ones can't.
fn row(stage: Stage, count: Int, kills: KillCount) -> List<Int> {
  claim every number in result { is_in_row(number, stage, count, kills) }
  claim every number in 1..=count {
    if is_in_row(number, stage, count, kills) { result.has(number) }
  }

  if stage.action is :printed { return [] }

  // There's no upper limit on `kills`, so the product may not fit in an Int.
  size = Int(min(4 * i128(kills - 1), count))
  first = (count - size) / 2 + 1
  numbers = List.filled_by(size, offset => first + offset)
  prove every number in first..first + size { numbers[number - first] == number }
  numbers
}

// An aim at each of a recovery's `steps` that isn't `known` from an uninterrupted run or an earlier
// recovery. Those are untried recovery code.
pub fn new_steps(known: Steps, steps: Steps) -> List<Aim> {
  claim every step, aim in steps { known.has(step) or result.has(aim) }

  steps.filter_map((step, aim) => if known.has(step) { none } else { aim })
}

// Where to kill a stage's middle recovery: after each of its new steps, and if they're fewer than
// `wanted`, at others that are spread over all that it `passed`.
pub fn recovery_aims(known: Steps, steps: Steps, passed: [Aim], wanted: Count) -> List<Aim> {
  // No step of the recovery's own is left out, unless none is to be killed.
  claim if wanted == 0 {
    result.is_empty()
  } else {
    every step, aim in steps { known.has(step) or result.has(aim) }
  }

  if wanted == 0 { return [] }

  own = new_steps(known, steps)
  if own.size >= wanted { return own }
  others = passed.filter(aim => not own.has(aim))
  own + spread(others.size, wanted - own.size).map(number => others[number - 1])
}

// A stage often repeats a few steps for each employee, such as begin, pay and end. Evenly spaced
// kills can keep in step with that loop, and so never land after one of its steps.
const loop_sizes = [2, 3, 4]
const max_shift = 2

// Up to `wanted` numbers from 1 to `count`, beginning with the first and ending with the last.
// Those between are evenly spaced, and then each is shifted a little if that reaches a new step of
// a loop.
fn spread(count: Int, wanted: Count) -> List<Int> {
  chosen = min(count, wanted)
  var numbers = List.filled_by(chosen, index => if index == 0 {
    1
  } else {
    1 + index * (count - 1) / (chosen - 1)
  })

  var reached = Set.of(steps_at(1) + steps_at(count))
  for index in 1..chosen - 1 {
    even = numbers[index]
    low = max(even - max_shift, numbers[index - 1] + 1)
    high = min(even + max_shift, numbers[index + 1] - 1)
    nearby = List.filled_by(high - low + 1, offset => low + offset)
    numbers[index] = nearby.min_by(number => {
      (steps_at(number).count(step => reached.has(step)), (number - even).abs())
    }) else panic("there's a number between its neighbors")

    reached.extend(steps_at(numbers[index]))
  }

  numbers
}

// Which step an event would be, in a loop of each size.
fn steps_at(number: Int) -> List<(Int, Int)> { loop_sizes.map(size => (size, number % size)) }
