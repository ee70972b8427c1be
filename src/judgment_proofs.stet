// Lemmas that tie a judgment to the lineup of the same items.

part of judgment

pub spec fn Judgment.is_for(self, lineup: Lineup) -> Bool {
  @places >= 1
    and lineup.has_reaches(@reaches)
    and @bounds.are_for(@reaches, lineup.within, @places)
    and @bounds.lead_to(@verdicts, @reaches)
}

// The bounds say exactly which spots win in some world, and which in every world.
pub proof fn Judgment.room_at_spot(self, lineup: Lineup, position: Int) {
  require @is_for(lineup), 0 <= position < lineup.within

  spec item = lineup.spots[position].item
  spec room = lineup.with_room(@reaches.size, item, position, @places)
  spec others = lineup.worlds_of(@reaches.size, item)
  claim 0 <= room <= others
  claim (room > 0) == (position < @bounds.hopeless_from)
  claim (room == others) == (position < @bounds.safe_before)

  room_within_reach(lineup, @reaches, @reaches.size, item, position, @places)
  count_differs_at(
    @reaches,
    item,
    reach => reach.first < position,
    reach => reach.first < position + 1,
  )
}

// An item has won somewhere once a hopeful spot is passed, and lost somewhere once an unsafe one
// is.
proof fn Judgment.wins_so_far(self, lineup: Lineup, item: Int, position: Int) {
  require @is_for(lineup), 0 <= item < @reaches.size, 0 <= position <= lineup.within

  spec wins = lineup.wins_before(position, item, @places)
  spec most = lineup.shares_before(position, item) * lineup.worlds_of(@reaches.size, item)
  spec reach = @reaches[item]
  claim 0 <= wins <= most
  claim (wins > 0) == (reach.first < min(position, @bounds.hopeless_from))
  claim if reach.last < @bounds.safe_before { wins == most }
  claim if @bounds.safe_before <= reach.last < position { wins < most }

  if position > 0 {
    @wins_so_far(lineup, item, position - 1)
    @room_at_spot(lineup, position - 1)
  }
}

pub proof fn Judgment.verdicts_are_exact(self, lineup: Lineup) {
  require @is_for(lineup)
  claim every item in 0..@verdicts.size {
    @verdicts[item].fits(lineup.wins(item, @places), lineup.worlds())
  } by {
    @wins_so_far(lineup, item, lineup.within)
    shares_within_reach(lineup, @reaches, item, lineup.within)
    leaving_out(lineup, @reaches.size, item)
  }
}

pub proof fn Judgment.no_hopeless_wins(self, lineup: Lineup, item: Int, position: Int) {
  require @is_for(lineup), @bounds.hopeless_from <= position <= lineup.within
  claim lineup.wins_before(position, item, @places)
    == lineup.wins_before(@bounds.hopeless_from, item, @places)

  if position > @bounds.hopeless_from {
    @no_hopeless_wins(lineup, item, position - 1)
    @room_at_spot(lineup, position - 1)
  }
}

// No item wins at a hopeless spot, and a pruned one never wins.
pub proof fn Judgment.explaining(self, lineup: Lineup, item: Int) {
  require @is_for(lineup), 0 <= item < @reaches.size
  claim lineup.wins(item, @places) == lineup.wins_before(@bounds.hopeless_from, item, @places)
  claim @verdicts[item].fits(lineup.wins(item, @places), lineup.worlds()) and lineup.worlds() > 0

  @verdicts_are_exact(lineup)
  @no_hopeless_wins(lineup, item, lineup.within)
  leaving_out(lineup, @reaches.size, nobody)
}
