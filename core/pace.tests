import ./notation

fn step(shorthand: Str) -> Step {
  [:step(only)] = notation.parse(shorthand) else panic("expected one step")
  only
}

fn between(fastest: Time, slowest: Time) -> Range { Range { fastest, slowest } }

const usual = Paces {}

expect usual.on_pace(step("400 @68")) == between(63.24, 72.76)
expect usual.on_pace(step("400 @66-70")) == between(61.38, 74.9)
expect usual.on_pace(step("rest 100s")) == between(93, 107)
expect usual.on_pace(step("400")) == between(40, 144)
expect usual.on_pace(step("jog 200")) == between(42, 240)
expect Paces { tolerance: 0 }.on_pace(step("400 @66-70")) == between(66, 70)

expect usual.suited(step("400 @68")) == between(51, 85)
expect usual.suited(step("400")) == between(40, 144)
expect Paces { tolerance: 50 }.suited(step("400 @68")) == between(34, 102)

expect usual.allowed(step("400 @68"), none) == between(63.24, 72.76)
expect usual.allowed(step("400 @68"), 74) == between(63.24, 79.18)
expect usual.allowed(step("400 @68"), 60) == between(55.8, 72.76)
expect usual.allowed(step("400"), 100) == between(93, 107)

test "the allowed range holds the target and the last time" (paces: Paces, step: Step, last: Time) {
  allowed = paces.allowed(step, last)
  expect allowed.has(last)
  if step.target is some(target) {
    expect allowed.has(target.fastest) and allowed.has(target.slowest)
  }
}
