// The chance that there's still room, once some items have had their chance to take a place.
//
// The sweep's exact counts get longer with every item. These numbers stay short, because they're
// rounded. They're always rounded up, so they can show that a chance is small, and are never used
// as an answer.

import big { Nat }

// `rooms[i]` is for a capacity of `lowest + i` items. A lower capacity has the first of them, and a
// higher one has the last, so only the capacities at which the chance changes take any arithmetic.
pub type Crowd { pub readonly places: Size, lowest: Size, rooms: List<Nat> }
  claim @rooms.size > 0 and @lowest + @rooms.size <= @places + 1

// Makes a crowd with nobody in it. A chance of 1 is `scale` units.
pub fn Crowd.new(places: Size, scale: Nat) -> Crowd {
  require places >= 1
  claim result.places == places and every capacity: Int {
    result.room_at(capacity) == if capacity > 0 { scale.value() } else { 0 }
  }

  Crowd { places, lowest: 0, rooms: [Nat.zero(), scale] }
}

// Returns at least the chance that fewer than `capacity` of the crowd's items have been passed, for
// a capacity up to `places`.
pub fn Crowd.room(self, capacity: Int) -> read Nat {
  claim result.value() == @room_at(capacity)

  @rooms[(capacity - @lowest).clamp(0, @rooms.size - 1)]
}

// How many chances are kept, each of which `add` may have to update.
pub fn Crowd.width(self) -> Size { @rooms.size }

// Adds an item that has `passed` of its `total` shares behind it.
pub fn Crowd.add(edit self, passed: Nat, total: Nat) {
  claim @places == old @places and every capacity in 0..=@places {
    @room_at(capacity) * total.value()
      >= (old self).room_with(capacity, passed.value(), total.value())
  }

  left = total.checked_sub(passed) else panic("an item's stops fit in its total")
  if left.is_zero() { return @take_place() }

  var rooms = List<Nat>()
  for capacity in @lowest..min(@lowest + @rooms.size, @places) + 1 {
    invariant rooms.size == capacity - @lowest and every at, room in rooms {
      room.value() * total.value() >= @room_with(@lowest + at, passed.value(), total.value())
    }

    rooms.push(divide_up(@room(capacity).mul(left).add(@room(capacity - 1).mul(passed)), total))
  }

  @rooms = rooms
  prove every capacity in 0..=@places {
    @room_at(capacity) * total.value()
      >= (old self).room_with(capacity, passed.value(), total.value())
  }

  @trim()
}

// An item that's surely passed just moves each chance up to the next capacity.
fn Crowd.take_place(edit self) {
  claim @places == old @places
    and every capacity in 0..=@places { @room_at(capacity) == (old self).room_at(capacity - 1) }

  if @rooms.size == 1 { return }
  @lowest += 1
  @rooms.truncate(@places + 1 - @lowest)
}

// Rounding up keeps a chance from ever falling to 0, so a gap this small is taken to be left by
// that.
const crumb = Nat.from_u64(1 << 24)

// Drops the first and last chances, where their neighbors can stand for them.
fn Crowd.trim(edit self) {
  claim @places == old @places
    and every capacity: Int { @room_at(capacity) >= (old self).room_at(capacity) }

  if @rooms.size > 1 and @rooms[1].checked_sub(@rooms[0]) is some(gap) and gap.compare(crumb) <= 0 {
    _ = @rooms.remove(0)
    @lowest += 1
  }

  if @rooms.size > 1 and @rooms[@rooms.size - 1].compare(@rooms[@rooms.size - 2]) == 0 {
    _ = @rooms.pop()
  }
}

fn divide_up(number: Nat, divisor: Nat) -> Nat {
  claim result.value() * divisor.value() >= number.value()

  division = number.div_rem(divisor) else panic("an item has shares")
  if division.remainder.is_zero() { return division.quotient }
  division.quotient.add(Nat.from_u64(1))
}

pub spec fn Crowd.room_at(self, capacity: Int) -> Int {
  claim result >= 0

  @rooms.get(max(0, min(capacity - @lowest, @rooms.size - 1)))?.value() else 0
}

// The room with one more item, which either is or isn't passed, times that item's total.
pub spec fn Crowd.room_with(self, capacity: Int, passed: Int, total: Int) -> Int {
  @room_at(capacity) * (total - passed) + @room_at(capacity - 1) * passed
}
