// Gathers the stones that stand together into islands.
import ./rake { Head, pitch }
import ./shore { Shore }
import ./stone { Stone }

pub data Island { stones: List<Stone>, shore: Shore }

fn Island.of(take stones: List<Stone>) -> Island {
  claim identical(result.stones, stones)

  Island { shore: Shore.round(stones), stones }
}

// A rake can't pass through a gap that's narrower than this.
fn narrowest_gap(head: Head) -> F64 { F64(head.teeth) * pitch }

// The stones that are in none of these stand alone.
pub fn islands_among(stones: [Stone], head: Head) -> List<Island> {
  // Every stone stands alone or is in exactly one island, and no island has any other stone.
  claim every stone: Stone { times_in_groups(stone, result) <= times_in(stone, stones) }
  claim every island in result { island.stones.size >= 2 }

  gather(in_order(stones), narrowest_gap(head)).filter(group => group.stones.size > 1)
}

// Which stones are an island never depends on the order in which they were set.
pub proof fn order_makes_no_difference(stones: [Stone], others: [Stone], head: Head) {
  require is_permutation(stones, others), stones.all_distinct(place_of)
  claim identical(islands_among(stones, head), islands_among(others, head))

  prove identical(in_order(stones), in_order(others))
}

// Stones are gathered from left to right, so that not even a rounding can depend on which was set
// first.
fn in_order(stones: [Stone]) -> List<Stone> { stones.sorted_by(place_of) }

fn place_of(stone: Stone) -> (u64, u64) {
  (stone.center.x.ordered_bits(), stone.center.y.ordered_bits())
}

// A stone that stands alone comes out as a group of one.
fn gather(stones: [Stone], gap: F64) -> List<Island> {
  // Each stone is in exactly one group, and no more groups can join.
  claim every stone: Stone { times_in_groups(stone, result) == times_in(stone, stones) }
  claim are_apart(result, gap)

  var groups = List<Island>()
  for done, next in stones {
    invariant every stone: Stone {
      times_in_groups(stone, groups) == times_in(stone, stones[..done])
    }

    invariant are_apart(groups, gap)

    // Each group that joins widens the shore, which may bring others within reach.
    var grown = Island.of([next])
    while groups.find_where(group => grown.shore.is_within(group.shore, gap)) is some(index) {
      invariant every stone: Stone {
        times_in_groups(stone, groups) + times_in(stone, grown.stones)
          == times_in(stone, stones[..done + 1])
      }

      invariant are_apart(groups, gap)

      grown = Island.of(groups.remove(index).stones + grown.stones)
    }

    groups.push(grown)
  }

  groups
}

spec fn times_in(stone: Stone, stones: [Stone]) -> Int { stones.count(it => identical(it, stone)) }

spec fn times_in_groups(stone: Stone, groups: [Island]) -> Int {
  groups.sum(group => times_in(stone, group.stones))
}

spec fn are_apart(groups: [Island], gap: F64) -> Bool {
  every later in 0..groups.size {
    every earlier in 0..later {
      not groups[later].shore.is_within(groups[earlier].shore, gap)
    }
  }
}
