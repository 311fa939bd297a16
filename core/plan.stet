// What a coach asks for: steps, and repeats of them.

import ./units { Distance, Range }

// Everything but an effort is a recovery, which a runner may or may not time.
pub type Kind = effort | jog | walk | rest | warmup | cooldown

// A recovery that goes by the clock, such as "rest 90s", has its length as its target.
pub data Step { kind: Kind, distance: Distance?, target: Range? }
  where distance is not none or (kind != :effort and target is not none)

pub fn Step.is_effort(self) -> Bool { @kind == :effort }

pub type Count = Int where it >= 1
pub type Item = step(Step) | repeat(Count, List<Item>)
