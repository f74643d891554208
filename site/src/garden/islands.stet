// Gathers the stones that stand together into islands.
import ./rake { Head, pitch }
import ./shore { Shore }
import ./stone { Stone }

pub data Island { stones: List<Stone>, shore: Shore }

fn Island.of(take stones: List<Stone>) -> Island { Island { shore: Shore.round(stones), stones } }

// A rake can't pass through a gap that's narrower than this.
fn narrowest_gap(head: Head) -> F64 { F64(head.teeth) * pitch }

// The stones that are in none of these stand alone.
pub fn islands_among(stones: [Stone], head: Head) -> List<Island> {
  gather(in_order(stones), narrowest_gap(head)).filter(group => group.stones.size > 1)
}

// Stones are gathered from left to right, so that not even a rounding can depend on which was set
// first.
fn in_order(stones: [Stone]) -> List<Stone> {
  stones.sorted_by(stone => (stone.center.x.ordered_bits(), stone.center.y.ordered_bits()))
}

// A stone that stands alone comes out as a group of one.
fn gather(stones: [Stone], gap: F64) -> List<Island> {
  var groups = List<Island>()
  for stone in stones {
    // Each group that joins widens the shore, which may bring others within reach.
    var grown = Island.of([stone])
    while groups.find_where(group => grown.shore.is_within(group.shore, gap)) is some(index) {
      grown = Island.of(groups.remove(index).stones + grown.stones)
    }

    groups.push(grown)
  }

  groups
}
