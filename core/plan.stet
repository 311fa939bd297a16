// What a coach asks for: steps, and repeats of them.

import ./units { Distance, Meters, Range, Time }

// Everything but an effort is a recovery, which a runner may or may not time.
pub type Kind = effort | jog | walk | rest | warmup | cooldown

// A recovery that goes by the clock, such as "rest 90s", has its length as its target.
pub data Step { kind: Kind, distance: Distance?, target: Range? }
  where distance is not none or (kind != :effort and target is not none)

pub fn Step.is_effort(self) -> Bool { @kind == :effort }

// Whether anyone could do the step in that time.
pub fn Step.could_take(self, time: Time) -> Bool {
  distance = @distance else return true
  units.is_runnable(time, distance)
}

pub type Count = Int where it >= 1
pub type Item = step(Step) | repeat(Count, List<Item>)

// Aligning a reply takes time and memory in proportion to the square of the steps.
pub type StepLimit = Int where 1 <= it <= 5000
pub data TooManySteps {}

// The millimeters that a step adds to the total for efforts, or to the one for recoveries.
pub spec fn millimeters(step: Step, of_efforts: Bool) -> Int {
  distance = step.distance else return 0
  if (step.kind == :effort) == of_efforts { distance.units } else { 0 }
}

// The same for a whole plan, worked out as a coach would, by multiplying.
pub spec fn planned_millimeters(items: [Item], of_efforts: Bool) -> Int {
  last = items.last() else return 0
  planned_millimeters(items[..items.size - 1], of_efforts) + match last {
    :step(step) => millimeters(step, of_efforts)
    :repeat(count, body) => count * planned_millimeters(body, of_efforts)
  }
}

// The steps in the order that they're run: each item in turn, and a repeat's round after round.
pub spec fn planned_steps(items: [Item]) -> List<Step> {
  last = items.last() else return []
  planned_steps(items[..items.size - 1]) + match last {
    :step(step) => [step]
    :repeat(count, body) => rounds(planned_steps(body), count)
  }
}

spec fn rounds(round: [Step], count: Int) -> List<Step> {
  claim result.size == max(count, 0) * round.size

  if count <= 0 { [] } else { rounds(round, count - 1) + round }
}

// Writes out every repeat, in the order that the steps are run.
pub fn expand(items: [Item], limit: StepLimit) -> List<Step> fails TooManySteps {
  claim fails == (planned_steps(items).size > limit)
  claim if succeeds { result == planned_steps(items) }
  claim if succeeds { result.size <= limit }
  claim if succeeds {
    result.sum(step => millimeters(step, true)) == planned_millimeters(items, true)
  }

  claim if succeeds {
    result.sum(step => millimeters(step, false)) == planned_millimeters(items, false)
  }

  var steps = List<Step>()
  for at, item in items {
    invariant steps == planned_steps(items[..at])
    invariant steps.sum(step => millimeters(step, true)) == planned_millimeters(items[..at], true)
    invariant steps.sum(step => millimeters(step, false)) == planned_millimeters(items[..at], false)

    match item {
      :step(step) => {
        if steps.size == limit { fail TooManySteps {} }
        steps.push(step)
      }
      :repeat(count, body) => steps.append(repeated(expand(body, limit), count, limit - steps.size))
    }
  }

  steps
}

fn repeated(round: [Step], count: Count, room: Size) -> List<Step> fails TooManySteps {
  claim fails == (count * round.size > room)
  claim if succeeds { result.size == count * round.size }
  claim if succeeds { result == rounds(round, count) }
  claim if succeeds {
    result.sum(step => millimeters(step, true))
      == count * round.sum(step => millimeters(step, true))
  }

  claim if succeeds {
    result.sum(step => millimeters(step, false))
      == count * round.sum(step => millimeters(step, false))
  }

  if round.size > room / count { fail TooManySteps {} }

  var steps = List<Step>()
  for _ in 0..count { steps.extend(round) }
  steps
}

// Returns the number of each step's set, counting from 1. A recovery is in the set of the effort
// before it, and a warm-up is in the first. `steps` is the expansion of `items`.
pub fn set_numbers(items: [Item], steps: [Step]) -> List<Int> {
  claim result.size == steps.size and result.is_sorted()
  claim every at in 1..steps.size { steps[at].is_effort() or result[at] == result[at - 1] }

  sizes = set_sizes(items)
  var numbers = List<Int>(), set = 0, efforts = 0
  for step in steps {
    invariant numbers.is_sorted() and every number in numbers { number <= set + 1 }

    if step.is_effort() {
      if efforts == sizes[set] {
        set += 1
        efforts = 0
      }

      efforts += 1
    }

    numbers.push(set + 1)
  }

  numbers
}

// Returns how many efforts each set has. Repeats of one effort, as in "6x(400, jog 200)", are one
// set, and so is a ladder such as "200, 400, 800". In "3x(600, 400)", each round is a set.
fn set_sizes(items: [Item]) -> List<Int> {
  var sizes = List<Int>(), is_in_ladder = false
  for item in items {
    if effort_count(item) == 0 { continue }

    match item {
      :step(_) => if is_in_ladder { sizes[sizes.size - 1] += 1 } else { sizes.push(1) }
      :repeat(count, body) => if has_sets(item) {
        round: List<Int> = if body.any(has_sets) {
          set_sizes(body)
        } else {
          [body.sum(effort_count)]
        }

        for _ in 0..count { sizes.extend(round) }
      } else {
        sizes.push(count)
      }
    }

    is_in_ladder = item is :step(_)
  }

  sizes
}

fn has_sets(item: Item) -> Bool { item is :repeat(_, body) and body.sum(effort_count) > 1 }

fn effort_count(item: Item) -> Int {
  match item {
    :step(step) => Int(step.is_effort())
    :repeat(count, body) => count * body.sum(effort_count)
  }
}
