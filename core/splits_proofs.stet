// Proves that the same entries are always read in the same way, which is why "ok" changes no time.

part of splits

// Whether two splits are of one step, and are fair readings of the same mark or both have no entry.
pub spec fn are_of_same_entry(one: Split, other: Split) -> Bool {
  one.step == other.step
    and ((one.outcome == :unreported and other.outcome == :unreported)
      or any mark: Mark { is_fair_to(one, mark) and is_fair_to(other, mark) })
}

// The rules leave no choice in how a session is read, so guesses and confirmations can't affect it.
pub proof fn reading_is_settled(one: [Split], other: [Split], paces: Paces, count: Int) {
  require 0 <= count <= one.size, one.size == other.size
  require are_judged_by(one, paces), are_judged_by(other, paces)
  require are_runnable(one), are_runnable(other)
  require running.are_run_as_reported(one), running.are_run_as_reported(other)
  require every at, split in one { are_of_same_entry(split, other[at]) }
  decreases count

  claim have_same_times(one[..count], other[..count])
  claim every step: Step {
    last_time(one[..count], step) == last_time(other[..count], step)
  }

  prove one.map(running.sign_of) == other.map(running.sign_of)

  if count > 0 { reading_is_settled(one, other, paces, count - 1) }
}
