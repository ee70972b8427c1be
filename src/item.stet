// An item whose value is only known as weighted possibilities.

import big { Nat }
import ./fraction { Fraction }

pub data Alternative<Value: Owned> { value: Value, weight: Int } where weight > 0

// An item is absent with the chance `absent`. Otherwise it has the value of one of its
// alternatives, in proportion to their weights. Only those that can really happen are kept, so
// there are none exactly when it's surely absent.
pub type Item<Value: Owned> {
  pub readonly alternatives: List<Alternative<Value>>,
  pub readonly absent: Fraction,
}
  claim @absent.numerator.value() <= @absent.denominator.value()
  claim (@alternatives.size == 0) == @absent.equals(1, 1)

// `negative_weight` holds the position of that alternative.
pub type InvalidItem = negative_weight(Int) | absent_above_one | no_alternatives

pub InvalidItem is Shown {
  fn text(self) -> Text {
    match self {
      :negative_weight(at) => "alternative {at} has a negative weight"
      :absent_above_one => "the chance of being absent is more than 1"
      :no_alternatives => "an item that may exist needs an alternative with a weight above 0"
    }
  }
}

// Makes an item from (value, weight) pairs. Only the ratios of its weights matter.
pub fn Item.new(
  take weighted: List<(Value, Int)>,
  take absent: Fraction = Fraction.zero(),
) -> Item<Value> fails InvalidItem {
  spec possible = (old weighted).filter(pair => pair.1 > 0)

  claim succeeds
    == (weighted.all(pair => pair.1 >= 0)
      and absent.numerator.value() <= absent.denominator.value()
      and (possible.size > 0 or absent.equals(1, 1)))

  claim if succeeds {
    result.absent.equals(absent.numerator.value(), absent.denominator.value())
      and are_made_from(result.alternatives, if absent.equals(1, 1) { [] } else { possible })
  }

  if weighted.find_where(pair => pair.1 < 0) is some(at) { fail :negative_weight(at) }
  if absent.compare(Fraction.one()) > 0 { fail :absent_above_one }
  if absent.is_one() { return Item.missing() }

  var alternatives = List<Alternative<Value>>()
  for at, (value, weight) in take weighted {
    invariant are_made_from(alternatives, (old weighted)[..at].filter(pair => pair.1 > 0))

    if weight > 0 { alternatives.push(Alternative { value, weight }) }
  }

  if alternatives.is_empty() { fail :no_alternatives }
  Item { alternatives, absent }
}

// An item that surely exists and has this value, as after a measurement.
pub fn Item.known(take value: Value) -> Item<Value> {
  claim result.absent.equals(0, 1) and are_made_from(result.alternatives, [(value, 1)])

  Item { alternatives: [Alternative { value, weight: 1 }], absent: Fraction.zero() }
}

// An item that's surely absent. It keeps the positions of the other items in a list from changing.
pub fn Item.missing() -> Item<Value> {
  claim result.absent.equals(1, 1)

  Item { alternatives: [], absent: Fraction.one() }
}

// The chance of an alternative is its `share` divided by `total_shares`. What the alternatives
// leave of the total is the item's absence.
internal fn Item.share(self, alternative: Size) -> Nat {
  claim result.value() == @shares_for(alternative)

  present = @absent.denominator.checked_sub(@absent.numerator) else panic("a chance is at most 1")
  present.mul(Nat.from_u64(u64(@alternatives[alternative].weight)))
}

// This takes a pass over all the alternatives, so keep the result if it's needed again.
internal fn Item.total_shares(self) -> Nat {
  require not @alternatives.is_empty()
  claim result.value() == @all_shares()

  var weights = Nat.zero()
  for alternative in @alternatives { weights = weights.add(Nat.from_u64(u64(alternative.weight))) }
  weights.mul(@absent.denominator)
}

// About how many bits `total_shares` has.
internal fn Item.total_bits(self) -> F64 {
  weights = @alternatives.sum(alternative => F64(alternative.weight))
  weights.log2() + F64(@absent.denominator.bit_length() - 1)
}

// Whether the item's chance of existing is at least the bar.
internal fn Item.exists_at_least(self, bar: Fraction) -> Bool {
  claim result == bar.is_at_most(
    @absent.denominator.value() - @absent.numerator.value(),
    @absent.denominator.value(),
  )

  present = @absent.denominator.checked_sub(@absent.numerator) else panic("a chance is at most 1")
  present.mul(bar.denominator).compare(bar.numerator.mul(@absent.denominator)) >= 0
}

// The chance of existing, times the alternative's part of all the weights, is this / `all_shares`.
pub spec fn Item.shares_for(self, alternative: Int) -> Int {
  weight = @alternatives.get(alternative)?.weight else 0
  (@absent.denominator.value() - @absent.numerator.value()) * weight
}

// An item that's surely absent has no weights, but its absence still needs a share.
pub spec fn Item.all_shares(self) -> Int {
  claim result > 0

  max(@alternatives.sum(alternative => alternative.weight), 1) * @absent.denominator.value()
}

pub spec fn Item.absent_shares(self) -> Int {
  max(@alternatives.sum(alternative => alternative.weight), 1) * @absent.numerator.value()
}

spec fn are_made_from<Value: Owned>(
  alternatives: [Alternative<Value>],
  weighted: [(Value, Int)],
) -> Bool {
  alternatives.size == weighted.size and every at, alternative in alternatives {
    identical(alternative.value, weighted[at].0) and alternative.weight == weighted[at].1
  }
}
