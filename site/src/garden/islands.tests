import random
import ../test_helpers/stone_groups {
  Drawn, horseshoe_and_pebble, pair, scattered, small, small_twins, stones_at, three_in_a_row,
}
import ../test_helpers/taut_string { Taut }

fn sizes(stones: [Stone], head: Head) -> List<Int> {
  islands_among(stones, head).map(island => island.stones.size)
}

test "no stones make no island, and nor does one" {
  expect sizes([], :wide) == [] and sizes(pair(0)[..1], :wide) == []
}

test "which stones are an island depends on the rake, and not on their shapes" (seed: u16) {
  expect sizes(pair(seed), :medium) == [2]
  expect Head.all.map(head => sizes(small_twins(346.0, 422.0, seed), head)) == [[], [2], [2]]
  expect Head.all.map(head => sizes(small_twins(336.0, 432.0, seed), head)) == [[], [], [2]]
}

test "a stone links the two on either side of it" (seed: u16) {
  stones = three_in_a_row(seed)
  expect sizes(stones, :medium) == [3] and sizes(stones[..2], :medium) == []
}

test "a stone that's near a shore joins, though it's far from every stone" (seed: u16) {
  stones = horseshoe_and_pebble(seed)
  expect stones[..4].all(stone => sizes([stone, stones[4]], :wide) == [])
  expect sizes(stones, :medium) == [5]
}

test "an island that's deep inside a shore joins it" {
  down = List.filled_by(4, i => (100.0, 60.0 + 110.0 * F64(i), 29.0))
  along = List.filled_by(3, i => (210.0 + 110.0 * F64(i), 390.0, 29.0))
  outer = stones_at(down + along, 0)
  inner = stones_at([(225.0, 260.0, small), (275.0, 260.0, small)], 0)
  expect sizes(outer, :wide) == [7] and sizes(outer + inner, :wide) == [9]
}

// Joins any two groups that are close enough, until no more can be. It's none if that hangs on a
// gap that's within a cell of the limit.
fn slow_islands(stones: [Stone], limit: F64) -> List<List<Stone>>? {
  var groups: List<List<Stone>> = stones.map(stone => [stone])
  loop {
    var nearest = (1e9, 0, 0)
    for later in 0..groups.size {
      for earlier in 0..later {
        gap = Taut.round(groups[later]).gap_between(Taut.round(groups[earlier]))
        if gap < nearest.0 { nearest = (gap, later, earlier) }
      }
    }

    (least, from, into) = nearest
    if least > limit + 1.0 { return groups.filter(group => group.size > 1) }
    if least > limit - 1.0 { return none }
    joining = groups.remove(from)
    groups[into].append(joining)
  }
}

test "the islands are those that a slow model finds" (drawn: [Drawn; 9], head: Head) {
  set_time_limit(2m)
  stones = scattered(drawn)
  expected = slow_islands(stones, [30.0, 50.0, 70.0][Int(head)]) else return
  found = islands_among(stones, head)
  expect found.size == expected.size
  for group in expected {
    expect found.any(
      it => it.stones.size == group.size and group.all(stone => it.stones.has(stone))
    )
  }
}

test "the order in which the stones were set makes no difference" (
  drawn: [Drawn; 9],
  head: Head,
  seed: u16,
) {
  stones = scattered(drawn)
  var shuffled = copy stones, dice = random.new(seed)
  dice.shuffle(edit shuffled)
  expect islands_among(shuffled, head) == islands_among(stones, head)
}
