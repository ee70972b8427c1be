// Lemmas that tie a field to the lineup of all the caller's items.

part of field

// The items of a lineup, and what triage made of them.
spec data Judged {
  lineup: Lineup,
  places: Int,
  reaches: List<Reach>,
  bounds: Bounds,
  verdicts: List<Verdict>,
}

spec fn Judged.is_valid(self) -> Bool {
  @places >= 1
    and @lineup.has_reaches(@reaches)
    and @bounds.are_for(@reaches, @lineup.spots.size, @places)
    and @bounds.lead_to(@verdicts, @reaches)
}

// The bounds say exactly which spots win in some world, and which in every world.
proof fn room_at_spot(judged: Judged, position: Int) {
  require judged.is_valid(), 0 <= position < judged.lineup.spots.size

  spec item = judged.lineup.spots[position].item
  spec room = judged.lineup.with_room(judged.reaches.size, item, position, judged.places)
  spec others = judged.lineup.worlds_of(judged.reaches.size, item)
  claim 0 <= room <= others
  claim (room > 0) == (position < judged.bounds.hopeless_from)
  claim (room == others) == (position < judged.bounds.safe_before)

  room_within_reach(
    judged.lineup, judged.reaches, judged.reaches.size, item, position, judged.places,
  )
  count_differs_at(
    judged.reaches,
    item,
    reach => reach.first < position,
    reach => reach.first < position + 1,
  )
}

proof fn wins_so_far(judged: Judged, item: Int, position: Int) {
  require judged.is_valid(),
    0 <= item < judged.reaches.size,
    0 <= position <= judged.lineup.spots.size

  spec wins = judged.lineup.wins_before(position, item, judged.places)
  spec most =
    judged.lineup.shares_before(position, item) * judged.lineup.worlds_of(judged.reaches.size, item)
  spec reach = judged.reaches[item]
  claim 0 <= wins <= most
  claim (wins > 0) == (reach.first < min(position, judged.bounds.hopeless_from))
  claim if reach.last < judged.bounds.safe_before { wins == most }
  claim if judged.bounds.safe_before <= reach.last < position { wins < most }

  if position > 0 {
    wins_so_far(judged, item, position - 1)
    room_at_spot(judged, position - 1)
  }
}

proof fn verdicts_are_exact(judged: Judged) {
  require judged.is_valid()
  claim every item in 0..judged.verdicts.size {
    judged.verdicts[item].fits(judged.lineup.wins(item, judged.places), judged.lineup.worlds())
  } by {
    wins_so_far(judged, item, judged.lineup.spots.size)
    shares_within_reach(judged.lineup, judged.reaches, item, judged.lineup.spots.size)
    leaving_out(judged.lineup, judged.reaches.size, item)
  }
}
