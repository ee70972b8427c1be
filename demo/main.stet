// A dispatcher wants the two vans that are closest to a breakdown, but some of their trackers are
// stale. She radios whichever van would tell her the most, until she's sure.

import nearish { Fraction, Item, Ranking }

data Corner { east: Int, north: Int }

const breakdown = Corner { east: 0, north: 0 }
const names = ["Ada", "Bo", "Cy", "Dee", "Eli"]

// What each van would say on the radio. Cy has gone off duty.
const answers: List<Corner?> = [corner(1, 1), corner(-2, 1), none, corner(3, 3), corner(9, 8)]

fn corner(east: Int, north: Int) -> Corner { Corner { east, north } }

fn blocks_apart(a: Corner, b: Corner) -> Int { (a.east - b.east).abs() + (a.north - b.north).abs() }

fn last_reports() -> List<Item<Corner>> {
  [
    Item.known(corner(1, 1)),
    // Bo's average position is right at the breakdown, where he has never been.
    Item([(corner(-2, 1), 3), (corner(6, -3), 1)]),
    Item([(corner(0, 1), 1), (corner(4, 4), 1)], absent: Fraction(1, 5)),
    Item([(corner(3, 3), 2), (corner(2, 2), 1)], absent: Fraction(1, 10)),
    Item([(corner(9, 8), 1), (corner(12, 0), 1)]),
  ]
}

fn print_ranking(ranking: Ranking) {
  for standing in ranking.standings {
    percent = (100.0 * standing.among_closest.to_float()).to_fixed(0).pad_start(3)
    chances = "closest two {standing.among_closest}, nearest {standing.nearest}"
    Console.print("  {names[standing.item].pad_end(3)} {percent}%  {chances}")
  }

  Console.print("  Out of the running: {listed(ranking.pruned)}")
}

fn listed(vans: [Size]) -> Text { vans.map(van => names[van]).join(", ") }

fn main() {
  var vans = last_reports()
  Console.print("From the last reports:")
  loop {
    ranking = nearish.rank(vans, breakdown, blocks_apart, closest: 2)
    print_ranking(ranking)
    check = ranking.most_useful_check() else {
      Console.print("Send {listed(ranking.certain)}.")
      return
    }

    Console.print("After a call to {names[check.item]}:")
    vans[check.item] = if answers[check.item] is some(found) {
      Item.known(found)
    } else {
      Item.missing()
    }
  }
}
