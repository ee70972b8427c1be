import random
import ./sweep { Contest, Step }
import /tests/helpers { nat }

test "two coins leave room for one in a quarter of the worlds, and for two in three quarters" {
  scale = 1 << 40
  var crowd = Crowd(3, nat(scale))
  for _ in 0..2 { crowd.add(nat(1), nat(2)) }
  expect [-1, 0, 1, 2, 3].map(capacity => copy crowd.room(capacity))
    == [0, 0, 1, 3, 4].map(quarters => nat(quarters * scale / 4))
}

test "a crowd's room is never below the exact chance, and is hardly above it" (seed: u64) {
  var rng = random.new(seed), totals = List<Nat>(), steps = List<Step>()
  scale = nat(1).shl(96)
  var crowd = Crowd(1 + rng.below(60), scale)
  for item in 0..rng.below(100) {
    total = 1 + rng.below(50)
    passed = nat(1 + rng.below(total))
    crowd.add(passed, nat(total))
    totals.push(nat(total))
    steps.push(Step { item, shares: passed })
  }

  capacity = rng.below(crowd.places + 1)
  tally = Contest { totals, steps, places: capacity }.tally()
  exact = divide_up(tally.unfilled.mul(scale), tally.worlds)
  expect crowd.room(capacity).checked_sub(exact) is some(excess) and excess.bit_length() <= 32
}

test "only the capacities at which the chance changes are kept" {
  var crowd = Crowd(1_000_000, nat(1).shl(96))
  for _ in 0..1000 { crowd.add(nat(1), nat(1)) }
  expect crowd.rooms.size == 2 and crowd.room(1000).is_zero() and not crowd.room(1001).is_zero()

  for _ in 0..1000 { crowd.add(nat(49), nat(50)) }
  expect crowd.rooms.size < 100
}
