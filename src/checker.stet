// Says what there is to gain from checking each of the caller's items, and which has the most. A
// ranking and a shortlist differ here only in which items are *listed*, and so have their doubt
// counted. In a ranking, they all are.

part place_for_all

import big { Nat }
import ./field { Field }
import ./fraction { Fraction }
import ./gain

// An item to measure again, and what `gain_from_checking` says of it.
pub data Check { item: Size, gain: Fraction }

// `is_listed` is for each of the field's entrants.
pub type Checker { pub readonly field: Field, pub readonly is_listed: List<Bool> }
  claim @is_listed.size == @field.entrants.size and @field.worlds() > 0

pub fn Checker.new(take field: Field, is_item_listed: [Bool]) -> Checker {
  proved require field.worlds() > 0

  is_listed = field.entrants.map(at => is_item_listed[at])
  Checker { field, is_listed }
}

pub fn Checker.best_check(self) -> Check? {
  claim (result is not none) == @is_listed.has(true)
  claim if result is some(check) { @is_best(check) }

  if not @is_listed.has(true) { return none }
  if @has_place_for_all() { @most_doubtful() } else { @best_by_sweeps() }
}

pub fn Checker.gain_from(self, item: Size) -> Fraction {
  // Wherever an item that isn't an entrant turns out to be, no listed item's chance changes.
  entrant = @field.entrants.find(item) else return Fraction.zero()
  if @has_place_for_all() { @own_doubt(entrant) } else { @gain_by_sweep(entrant) }
}

fn Checker.best_by_sweeps(self) -> Check? {
  proved require not @has_place_for_all()
  claim (result is none) == (@is_listed.size == 0)
  claim if result is some(check) { @is_best(check) }

  best = try gain.find_best(@field.contest, @is_listed, @field.tally)
  check = Check { item: @field.entrants[best.entrant], gain: @unscaled(best.gain) }
  proof @best_of_all(best, check)
  check
}

fn Checker.gain_by_sweep(self, entrant: Size) -> Fraction {
  @unscaled(gain.of_measuring(@field.contest, @is_listed, entrant))
}

fn Checker.unscaled(self, scaled: Nat) -> Fraction {
  Fraction.from_nats(scaled, @field.tally.worlds.pow(2))
}

// The check is of an entrant, and holds against every one of the caller's items.
pub spec fn Checker.is_best(self, check: Check) -> Bool {
  @field.entrants.has(check.item) and every item in 0..@field.verdicts.size {
    if @gain_from(Size(item)) returns other {
      holds_against(check, item, other, @field.entrants.has(Size(item)))
    }
  }
}

// No item has more to gain than the check, and an earlier one that's in doubt has less.
pub spec fn holds_against(check: Check, item: Int, gain: Fraction, is_in_doubt: Bool) -> Bool {
  not check.gain.is_below(gain)
    and (item != check.item or not gain.is_below(check.gain))
    and (item >= check.item or not is_in_doubt or gain.is_below(check.gain))
}

// The best of the entrants is the best of all the items, since the others have nothing to gain.
proof fn Checker.best_of_all(self, best: gain.Best, check: Check) {
  spec entrants = @field.entrants
  spec scale = @field.worlds().power(2)

  require not @has_place_for_all()
  require best.entrant < entrants.size, check.item == entrants[best.entrant]
  require check.gain.equals(best.gain.value(), scale)
  require every entrant in 0..entrants.size {
    if gain.of_measuring(@field.contest, @is_listed, Size(entrant)) returns other {
      best.holds_against(entrant, other.value())
    }
  }

  claim @is_best(check)

  prove every item in 0..@field.verdicts.size {
    if @gain_from(Size(item)) returns other {
      holds_against(check, item, other, entrants.has(Size(item)))
    }
  } by {
    if entrants.find(Size(item)) is some(entrant) {
      spec scaled = gain.of_measuring(@field.contest, @is_listed, entrant).value()
      prove best.holds_against(entrant, scaled)
      same_scale(@gain_from(Size(item)), scaled, check.gain, best.gain.value(), scale)
    }
  }
}

proof fn same_scale(a: Fraction, a_count: Int, b: Fraction, b_count: Int, scale: Int) {
  require scale > 0, a.equals(a_count, scale), b.equals(b_count, scale)
  claim a.is_below(b) == (a_count < b_count) and b.is_below(a) == (b_count < a_count)
}
