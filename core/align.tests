import ./notation

// Writes the entry that each step gets, or "_" for none. A guess is followed by "~".
fn aligned(shorthand: Str, answer: Str) -> Text {
  steps = plan.expand(notation.parse(shorthand), 100)
  entries = reply.parse(answer)
  words = align(steps, entries, Paces {}).map(placement => match placement {
    none => "_"
    some(placed) => "{entries[placed.entry].text}{if placed.is_guess { "~" } else { "" }}"
  })

  words.join(" ")
}

const two_sets = "2x(2x400 @68, jog 200)"

// The number of times shows whether the jogs were timed, even when they're as quick as a lap.
expect aligned(two_sets, "67, 8, 1:10, 9") == "67 8 _ 1:10 9 _"
expect aligned(two_sets, "67, 8, 1:10, 9, 7, 1:11") == "67 8 1:10 9 7 1:11"
expect aligned(two_sets, "67, missed, 1:10, missed, 7, missed") == "67 missed 1:10 missed 7 missed"

// In a short reply, a time that suits both goes to the effort, unless it's labeled.
expect aligned("3x(2x400 @68, jog 200)", "67, 8, 1:10") == "67 8 _ 1:10~ _ _ _ _ _"
expect aligned(two_sets, "67, 8, jog 1:10") == "67 8 jog 1:10 _ _ _"
expect aligned(two_sets, "67, 8, 1:45") == "67 8 1:45 _ _ _"

// With one time too few, any of the laps could be the one that was forgotten.
expect aligned(two_sets, "67, 8, 1:10") == "67~ 8~ _ 1:10~ _ _"

// With one time too many for the efforts, the slow one is the jog.
expect aligned(two_sets, "67, 8, 80, 9, 7") == "67 8 80 9 7 _"

// A tie goes to the alignment with no gap between its efforts, but it's still a guess.
expect aligned(two_sets, "67, 68, 1:10, 69, 67") == "67 68 1:10~ 69~ 67~ _"
expect aligned("wu 400, 2x(400, jog 200)", "90, 70, 80, 71") == "_ 90~ 70~ 80~ 71~"

// That's only for a tie, and an alignment isn't preferred just for having fewer gaps.
expect aligned(two_sets, "67, 8, 9, 7, 1:45") == "67 8 _ 9 7 1:45"
expect aligned("3x(400, jog 200)", "70, 71, 72, 73") == "70 _ 71~ _ 72~ 73~"

// Nothing is a guess if every other alignment has more times off pace.
expect aligned("2x(1k @3:00, jog 400)", "2:58, 2:30, 59") == "2:58 2:30 59 _"
expect aligned("4x(200 @30, jog 200)", "31, 9") == "31 _ 9 _ _ _ _ _"

// A slow lap in a short reply stays a lap, but it would be on pace as the jog.
expect aligned("4x(400 @68, jog 200)", "67, 78") == "67 _ 78~ _ _ _ _ _"

// A slow lap or a typo keeps its place, so the times after it don't shift.
expect aligned("3x(400 @68, jog 200)", "67, 78, 69") == "67 _ 78 _ 69 _"
expect aligned("4x400 @68", "67, 680, 69, 68") == "67 680 69 68"

// A forgotten lap doesn't pull a 200 into its place, though nobody can say which lap it was.
expect aligned("3x400 @68, 2x200 @31", "67, 69, 31, 30") == "67~ 69~ _ 31~ 30~"

// With one entry for each effort, the efforts get them, and those that look like jogs are guesses.
expect aligned("3x(400 @68, jog 200)", "missed, 1:45, 67") == "missed~ _ 1:45~ _ 67~ _"
expect aligned("wu 2k, 2x400 @68", "10:30, 67") == "_ 10:30~ 67~"

// A labeled entry among them takes a free recovery, however badly it suits, or is handed back.
expect aligned("2x(400 @68, jog 200)", "67, jog 10:00, 68") == "67 jog 10:00~ 68 _"
expect aligned("2x(400 @68, jog 200)", "67, jog 90, jog 95, 68") == "67 jog 90 68 _"
expect aligned("2x(400 @68, jog 200)", "jog 90, 67, 68") == "67~ _ 68~ _"

// If several recoveries are free, the paces choose.
expect aligned("400 @68, jog 100, rest 3:00", "67, jog 45") == "67 jog 45 _"
expect aligned("400 @68, jog 100, rest 3:00", "67, rest 3:00") == "67 _ rest 3:00"

// If they can't, the entry takes the last one. Where too few are free, the first entries get them.
expect aligned("400 @68, 3x(jog 200)", "67, jog 90") == "67 _ _ jog 90~"

expect aligned("400 @68, jog 200, rest 3:00", "67, jog 90, jog 20:00, rest 3:00")
  == "67 jog 90 jog 20:00~"

// Times that the plan has no step for.
expect aligned("2x400 @68", "67, 8, 9") == "67 8"
expect aligned("3x400 @68", "67, 2:00, 68, jog 70, 69") == "67 68 69"
expect aligned("wu 2k, 2x400 @68, cd 2k", "67, 8") == "_ 67 8 _"
expect aligned("wu 2k, 2x400 @68, cd 2k", "10:30, 67, 8") == "10:30 67 8 _"

expect aligned("4x400 @68", "67, 8") == "67 8 _ _"
expect aligned(two_sets, "") == "_ _ _ _ _ _"

// A slow model, which lists every alignment. It has its own table of which times suit which steps.

table Run  | shorthand: Str | on_pace: List<Said>        | near: List<Said> {
  lap      | "400 @68"      | [:even, :digit, :no_colon] | [:slow]
  half_lap | "200 @31"      | [:sprint]                  | [:digit]
  long_lap | "1000 @3:00"   | [:digit]                   | [:sprint]
  jog      | "jog 200"      | [:even, :slow, :long, :no_colon, :jogged, :rested] | [:digit, :sprint]
  rest     | "rest 2:00"    | [:long, :rested]           | [:digit, :sprint, :no_colon]
}

table Said | text: Str {
  even     | "67"
  digit    | "8"
  slow     | "80"
  sprint   | "31"
  long     | "2:00"
  no_colon | "108"
  jogged   | "jog 70"
  rested   | "rest 2:00"
  missed   | "missed"
  stop     | "stop"
}

data Walk {
  // The step of each entry so far, if it has one.
  fates: List<Int?> = [],
  surprises: Int = 0,
  unreported: Int = 0,
  off_pace: Int = 0,

  // Efforts that were passed over while there were still entries to come.
  gaps: Int = 0,

  // Some effort has an entry that doesn't suit it.
  has_surprising_effort: Bool = false,
}

fn is_effort(run: Run) -> Bool { run is :lap | :half_lap | :long_lap }

fn is_labeled(word: Said) -> Bool { word is :jogged | :rested }

fn Walk.cost(self) -> (Int, Int, Int) { (@surprises, @unreported, @off_pace) }

// Lists the walks in order of preference. An effort would rather take an entry than leave it out,
// and would rather do either than be passed. A recovery would rather be passed.
fn every_walk(runs: [Run], said: [Said], step: Int, walk: Walk) -> List<Walk> {
  word = said.get(walk.fates.size) else {
    efforts = runs[step..].count(is_effort)
    return [
      Walk {
        ..walk,
        surprises: walk.surprises + Int(efforts > 0 and said.last() != :stop),
        unreported: walk.unreported + efforts,
      },
    ]
  }

  left_out = Walk { ..walk, fates: walk.fates + [none], surprises: walk.surprises + 1 }
  run = runs.get(step) else return every_walk(runs, said, step, left_out)

  lost = Int(is_effort(run))
  passed = Walk {
    ..walk,
    surprises: walk.surprises + lost,
    unreported: walk.unreported + lost,
    gaps: walk.gaps + lost,
  }

  passing = every_walk(runs, said, step + 1, passed)

  is_on_pace = word is :missed | :stop or run.on_pace.has(word)
  suits = is_on_pace or run.near.has(word)
  placed = Walk {
    ..walk,
    fates: walk.fates + [step],
    surprises: walk.surprises + Int(not suits),
    off_pace: walk.off_pace + Int(not is_on_pace),
    has_surprising_effort: walk.has_surprising_effort or (is_effort(run) and not suits),
  }

  if not is_effort(run) { return passing + every_walk(runs, said, step + 1, placed) }

  var walks = List<Walk>()
  if not is_labeled(word) { walks += every_walk(runs, said, step + 1, placed) }
  if not suits { walks += every_walk(runs, said, step, left_out) }
  walks + passing
}

fn cheapest(walks: [Walk]) -> List<Walk> {
  lowest = walks.map(walk => walk.cost()).min()
  walks.filter(walk => walk.cost() == lowest)
}

// With an unlabeled entry for each effort, the efforts get those, and as few as possible of the
// labeled ones are handed back. Otherwise any walk will do.
fn permitted(walks: [Walk], runs: [Run], said: [Said]) -> List<Walk> {
  efforts = List.filled_by(runs.size, step => step).filter(step => is_effort(runs[step]))
  unlabeled = List.filled_by(said.size, entry => entry).filter(entry => not is_labeled(said[entry]))
  if unlabeled.size != efforts.size { return copy walks }

  counted = walks.filter(walk => unlabeled.filter_map(entry => walk.fates[entry]) == efforts)
  fewest = counted.map(walk => walk.fates.count(fate => fate is none)).min()
  counted.filter(walk => walk.fates.count(fate => fate is none) == fewest)
}

// Whether every step from the first effort to the last has an entry.
fn Walk.is_unbroken(self, runs: [Run]) -> Bool {
  for step in 0..runs.size {
    is_inside = runs[..step + 1].any(is_effort) and runs[step..].any(is_effort)
    if is_inside and not @fates.has(step) { return false }
  }

  true
}

fn compare_with_model(runs: [Run], said: [Said]) {
  steps = runs.flat_map(run => plan.expand(notation.parse(run.shorthand), 1))
  placements = align(steps, said.flat_map(word => reply.parse(word.text)), Paces {})
  fates: List<Int?> =
    List.filled_by(said.size, entry => placements.find_where(placed => placed?.entry == entry))

  walks = every_walk(runs, said, 0, Walk {})
  best = cheapest(permitted(walks, runs, said))
  chosen =
    best.first_where(walk => walk.is_unbroken(runs)) else best.sorted_by(walk => walk.gaps)[0]
  expect fates == chosen.fates

  lowest_by_pace = walks.map(walk => (walk.surprises, walk.off_pace)).min()
  rivals = cheapest(walks) + walks.filter(walk => (walk.surprises, walk.off_pace) == lowest_by_pace)
  for step, placement in placements {
    placed = placement else continue
    has_rival = rivals.any(walk => walk.fates[placed.entry] != fates[placed.entry])
    may_be_effort = not is_effort(runs[step]) and not is_labeled(said[placed.entry])
    follows_gap = List
      .filled_by(step, before => before)
      .any(before => is_effort(runs[before]) and not chosen.fates.has(before))
    expect placed.is_guess
      == (has_rival or follows_gap or (may_be_effort and chosen.has_surprising_effort))
  }
}

type Few<T> = List<T> where it.size <= 6

test "the alignment is the model's, and knows when it's a guess" (runs: Few<Run>, said: Few<Said>) {
  compare_with_model(runs, said)
}

// Drawn steps seldom tie, but laps with jogs between them often do.
test "ties are broken as in the model" (said: Few<Said>, has_warmup: Bool) {
  runs: List<Run> = [:jog, :lap, :jog, :lap, :jog, :lap, :jog]
  compare_with_model(runs[Int(not has_warmup)..], said)
}
