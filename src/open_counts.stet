// A head count may include people whose crossings haven't been reported yet. While it's *open*, it
// remembers where its repair got them, so that late totals can take that back.
import server/store
import ./doubts { Doubt, LateCrossings }
import ./plan { Name }
import ./repairs { HeadCount }
import ./shortfalls { Shortfall }

// Each part of the repair is below zero if people were sent away.
pub data OpenCount {
  count: HeadCount,
  doubt: Doubt,
  from_outside: Int = 0,             // the outside's part
  shares: Map<Name, Share> = Map(),  // the part of each neighbor that a guide has named
}

// The people that it has added to its room, from all places.
pub fn OpenCount.added(self) -> Int {
  max(@from_outside, 0)
    + @shares.values().sum(share => max(share.in_doubt, 0) + max(share.stranded, 0))
}

// A further count mustn't move again the people who are stranded at its neighbor. Returns how much
// of its `difference` they cover, and moves that from the outside's part back to the neighbor's.
pub fn OpenCount.reuse_stranded(edit self, neighbor: Name, difference: Int) -> Int {
  edit share = @shares.get(neighbor) else return 0
  reused = part_of(share.stranded, difference)
  share.stranded -= reused
  share.in_doubt += reused
  @from_outside -= reused
  reused
}

// Takes off a neighbor's share what these crossings to and from it repeat, and returns that.
pub fn OpenCount.take_back_repeated(edit self, neighbor: Name, edit late: LateCrossings) -> Share {
  edit share = @shares.get(neighbor) else return Share {}
  repeated = share.repeated_by(late)
  share.in_doubt -= late.explain(repeated.in_doubt)
  share.stranded -= repeated.stranded
  repeated
}

// Takes off the outside's part what these crossings explain, and returns that.
pub fn OpenCount.take_back_outside_part(edit self, edit late: LateCrossings) -> Int {
  explained = late.explain(@from_outside)
  @from_outside -= explained
  explained
}

// The people that a room's head counts have brought from a neighbor, or sent there if below zero.
pub data Share {
  in_doubt: Int = 0,

  // Another doorway's totals have explained these, but the neighbor had to keep them, so the
  // outside stood in for it.
  stranded: Int = 0,

  // Whether the neighbor had borrowed from the room. Its repair is then as good as recorded, so
  // the people that it was sent didn't take that repair's place.
  is_borrower: Bool = false,
}

pub fn Share.people(self) -> Int { @in_doubt + @stranded }

pub fn Share.add(edit self, people: Int, is_borrower: Bool) {
  @in_doubt += people
  @is_borrower = @is_borrower or is_borrower
}

// The part of it that late crossings between the room and this neighbor would count a second time.
pub fn Share.repeated_by(self, late: LateCrossings) -> Share {
  var unused = copy late
  in_doubt = unused.explain(@in_doubt)
  Share { ..self, in_doubt, stranded: unused.could_explain(@stranded) }
}

// As many of `people` as a share covers, which is none if they go the other way.
pub fn part_of(share: Int, people: Int) -> Int { people.clamp(min(share, 0), max(share, 0)) }

// ## Saved forms

pub OpenCount is store.Row {
  version = 2
  fn upgrade(take old: OpenCountV1) -> OpenCount { old.upgraded() }
}

// The first version saved its doubt and the outside's part together, as it did a shortfall's.
data OpenCountV1 { count: HeadCount, doubt: Shortfall, shares: Map<Name, Share> = Map() }

pub OpenCountV1 is store.Row

fn OpenCountV1.upgraded(self) -> OpenCount {
  OpenCount { count: @count, doubt: @doubt.doubt, from_outside: @doubt.people, shares: @shares }
}
