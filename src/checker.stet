// Says what there is to gain from checking each of the caller's items, and which has the most. A
// ranking and a shortlist differ here only in which items are *listed*, and so have their doubt
// counted. In a ranking, they all are.

import ./field { Field }
import ./fraction { Fraction }
import ./gain

// An item to measure again, and what `gain_from_checking` says of it.
pub data Check { item: Size, gain: Fraction }

// `is_listed` is for each of the field's entrants.
pub type Checker { pub readonly field: Field, pub readonly is_listed: List<Bool> }
  claim @is_listed.size == @field.entrants.size

pub fn Checker.new(take field: Field, is_item_listed: [Bool]) -> Checker {
  is_listed = field.entrants.map(at => is_item_listed[at])
  Checker { field, is_listed }
}

pub fn Checker.best_check(self) -> Check? {
  claim (result is not none) == @is_listed.has(true)
  claim if result is some(check) { @field.verdicts.get(check.item) is some(:contested) }
  claim if result is some(check) {
    every item, verdict in @field.verdicts {
      if @gain_from(Size(item)) returns other {
        check.holds_against(item, other, verdict is :contested)
      }
    }
  }

  if not @is_listed.has(true) { return none }
  prove gain.are_wins_of(@field.tally.wins, @field.tally.worlds, @field.contest)
  best = try gain.find_best(@field.contest, @is_listed, @field.tally.wins, @field.tally.worlds)
  check = Check {
    item: @field.entrants[best.entrant],
    gain: Fraction.from_nats(best.gain, @field.tally.worlds.pow(2)),
  }

  proof @best_of_all(best, check)
  check
}

pub fn Checker.gain_from(self, item: Size) -> Fraction {
  // Wherever an item that isn't an entrant turns out to be, no listed item's chance changes.
  entrant = @field.entrants.find(item) else return Fraction.zero()
  if gain.has_room_for_all(@field.contest) {
    return if @is_listed[entrant] { gain.doubt_about(@field.chance(item)) } else { Fraction.zero() }
  }

  scaled = gain.of_measuring(@field.contest, @is_listed, entrant)
  Fraction.from_nats(scaled, @field.tally.worlds.pow(2))
}

// No item has more to gain than the check, and an earlier one that's in doubt has less.
pub spec fn Check.holds_against(self, item: Int, gain: Fraction, is_in_doubt: Bool) -> Bool {
  not @gain.is_below(gain)
    and (item != @item or not gain.is_below(@gain))
    and (item >= @item or not is_in_doubt or gain.is_below(@gain))
}

// The best of the entrants is the best of all the items, since the others have nothing to gain.
proof fn Checker.best_of_all(self, best: gain.Best, check: Check) {
  spec field = @field
  spec is_listed = @is_listed
  spec contest = field.contest
  spec entrants = field.entrants
  spec scale = field.worlds().power(2)

  require is_listed.size == entrants.size, field.worlds() > 0
  require best.entrant < entrants.size, check.item == entrants[best.entrant]
  require check.gain.equals(best.gain.value(), scale)
  require every entrant in 0..entrants.size {
    if gain.of_measuring(contest, is_listed, Size(entrant)) returns other {
      best.holds_against(entrant, other.value())
    }
  }

  require every entrant in 0..entrants.size {
    if gain.has_room_for_all(contest) {
      best.holds_against(entrant, gain.listed_doubt(entrant, is_listed[entrant], contest))
    }
  }

  claim every item in 0..field.verdicts.size {
    if @gain_from(Size(item)) returns other {
      check.holds_against(item, other, field.verdicts[item] is :contested)
    }
  } by {
    if entrants.find(Size(item)) is some(entrant) {
      spec own = @gain_from(Size(item))
      if gain.has_room_for_all(contest) {
        spec scaled = gain.listed_doubt(entrant, is_listed[entrant], contest)
        if is_listed[entrant] {
          same_doubt(own, field.chance(Size(item)), field.wins(item), field.worlds())
        }

        same_scale(own, scaled, check.gain, best.gain.value(), scale)
      } else {
        spec scaled = gain.of_measuring(contest, is_listed, entrant).value()
        prove best.holds_against(entrant, scaled)
        same_scale(own, scaled, check.gain, best.gain.value(), scale)
      }
    }
  }
}

// A chance has the same doubt, whether or not it's in lowest terms.
proof fn same_doubt(doubt: Fraction, chance: Fraction, wins: Int, worlds: Int) {
  spec top = chance.numerator.value()
  spec bottom = chance.denominator.value()

  require chance.equals(wins, worlds), doubt.equals(top * (bottom - top), bottom * bottom)

  claim doubt.equals(wins * (worlds - wins), worlds * worlds)

  spec crossed =
    doubt.numerator.value() * (worlds * worlds) - wins * (worlds - wins) * doubt.denominator.value()
  prove crossed * (bottom * bottom) == 0
}

proof fn same_scale(a: Fraction, a_count: Int, b: Fraction, b_count: Int, scale: Int) {
  require scale > 0, a.equals(a_count, scale), b.equals(b_count, scale)
  claim a.is_below(b) == (a_count < b_count) and b.is_below(a) == (b_count < a_count)
}
