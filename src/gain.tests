import random
import /tests/helpers { nat }

// About half of the entrants have shares that are in no step.
fn random_contest(edit rng: random.Rng) -> Contest {
  var totals = List<Nat>(), steps = List<Step>()
  for item in 0..1 + rng.below(12) {
    var total = rng.below(2) * rng.below(9)
    for _ in 0..1 + rng.below(4) {
      shares = 1 + rng.below(9)
      steps.push(Step { item, shares: nat(shares) })
      total += shares
    }

    totals.push(nat(total))
  }

  rng.shuffle(edit steps)
  places = rng.below(totals.size + 2)
  Contest { totals, steps, places }
}

test "unlisted entrants have the same gains together as one at a time" (seed: u64) {
  var rng = random.new(seed), is_listed = List<Bool>(), measured = List<Size>()
  contest = random_contest(edit rng)
  for entrant in 0..contest.totals.size {
    is_listed.push(rng.below(3) == 0)
    if not is_listed[entrant] and rng.below(4) > 0 { measured.push(entrant) }
  }

  expect of_measuring_each(contest, is_listed, measured)
    == Map.of(measured, entrant => (entrant, of_measuring(contest, is_listed, entrant)))
}
