// Decides when a tab should have its garden kept, and when the person has something to lose.

// Tells one state of a tab's garden from another, by counting what has happened to it. `changes`
// are the person's own. The other two are the times that the breeze has moved sand, and that sand
// has slid by itself.
pub data Edition { changes: Int = 0, gusts: Int = 0, slides: Int = 0 }

pub type Ledger {
  // The last edition that the browser was asked to keep, or that another tab has overtaken.
  pub readonly offered: Edition = Edition {},
  pub readonly kept_changes: Int = 0,
  // Whether what's stored came from this tab.
  pub readonly is_latest: Bool = false,
  // The breeze never stops moving sand, so its work is kept only now and then.
  pub readonly is_breezes_turn: Bool = false,
  pub readonly is_failing: Bool = false,
}

pub fn Ledger.new() -> Ledger { Ledger {} }

pub fn Ledger.is_due(self, now: Edition, is_at_rest: Bool) -> Bool {
  // The person's changes never wait, and the breeze's wait only for its turn.
  claim if now.changes != @offered.changes { result }
  claim if now.gusts != @offered.gusts and @is_breezes_turn { result }

  // A tab that has only been looked at never overwrites another's garden.
  claim if not @is_latest and now.changes == @offered.changes and now.gusts == @offered.gusts {
    not result
  }

  if now.changes != @offered.changes { return true }
  if now.gusts != @offered.gusts { return @is_breezes_turn }
  now.slides != @offered.slides and is_at_rest and @is_latest
}

pub fn Ledger.has_unkept_change(self, now: Edition) -> Bool { now.changes != @kept_changes }

pub fn Ledger.give_breeze_a_turn(edit self) { @is_breezes_turn = true }

pub fn Ledger.offer(edit self, now: Edition) {
  // Nothing is offered twice, and nothing counts as kept until the browser says so.
  claim not @is_due(now, true) and @kept_changes == old @kept_changes

  @offered = now
  @is_latest = true
  @is_breezes_turn = false
}

// Takes the browser's answer to the last offer. Returns whether to tell the person that it failed.
pub fn Ledger.hear_answer(edit self, is_kept: Bool) -> Bool {
  claim @kept_changes == if is_kept { old @offered.changes } else { old @kept_changes }
  claim result == (not is_kept and not old @is_failing) and @is_failing == not is_kept

  if is_kept { @kept_changes = @offered.changes } else { @is_latest = false }
  was_failing = replace(edit @is_failing, not is_kept)
  @is_failing and not was_failing
}

// Another tab has kept its garden, which changed later than any weathering that's waiting here.
pub fn Ledger.give_way(edit self, now: Edition) {
  // Only a change of the person's own is still due, whatever else happens to the garden afterward.
  claim every later: Edition {
    @is_due(later, true) == (later.changes != old @offered.changes)
  }

  @offered.gusts = now.gusts
  @is_latest = false
}
