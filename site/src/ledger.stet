// Decides when a tab should have its garden kept, and when the person has something to lose.

// Tells one state of a tab's garden from another, by counting what has happened to it. `changes`
// are the person's own, to the sand, the stones or the fences. The others are the times that the
// light has moved, that the breeze has moved sand, and that sand has slid by itself.
pub data Edition { changes: Int = 0, lights: Int = 0, gusts: Int = 0, slides: Int = 0 }

// How this tab's garden stands to the one that's stored.
pub type Standing =
  // This tab hasn't yet written, or its last write failed.
  | unwritten
  // What's stored came from this tab.
  | latest
  // Another tab has kept its garden since this one's was opened or last offered.
  | overtaken

pub type Ledger {
  // The last edition that the browser was asked to keep, and the last that it did keep.
  pub readonly offered: Edition = Edition {},
  pub readonly kept: Edition = Edition {},
  pub readonly standing: Standing = :unwritten,
  // The breeze never stops moving sand, so its work is kept only now and then.
  pub readonly is_breezes_turn: Bool = false,
  pub readonly is_failing: Bool = false,
}
  // A tab stays overtaken until a change of the person's own has been offered.
  claim every method {
    old @standing != :overtaken
      or @standing == :overtaken
      or @offered.changes != old @offered.changes
  }

pub fn Ledger.new() -> Ledger { Ledger {} }

pub fn Ledger.is_due(self, now: Edition, is_at_rest: Bool) -> Bool {
  // The person's changes never wait, and nothing else ever replaces a newer garden.
  claim if now.changes != @offered.changes { result }
  claim if @standing == :overtaken and now.changes == @offered.changes { not result }

  // Otherwise the light never waits, and the breeze waits only for its turn.
  claim if @standing != :overtaken and now.lights != @offered.lights { result }
  claim if @standing != :overtaken and now.gusts != @offered.gusts and @is_breezes_turn { result }

  // A tab that has only been looked at never overwrites another's garden.
  claim if @standing != :latest and now == Edition { ..@offered, slides: now.slides } { not result }

  if now.changes != @offered.changes { return true }
  if @standing == :overtaken { return false }
  if now.lights != @offered.lights { return true }
  if now.gusts != @offered.gusts { return @is_breezes_turn }
  now.slides != @offered.slides and is_at_rest and @standing == :latest
}

pub fn Ledger.has_unkept_change(self, now: Edition) -> Bool {
  // Neither the breeze nor the light makes an old tab ask before it's left.
  claim if @standing == :overtaken { result == (now.changes != @kept.changes) }

  now.changes != @kept.changes or (now.lights != @kept.lights and @standing != :overtaken)
}

pub fn Ledger.give_breeze_a_turn(edit self) { @is_breezes_turn = true }

// Returns whether this edition is to be written, which it is only if it's still due.
pub fn Ledger.offer(edit self, now: Edition) -> Bool {
  claim result == (old self).is_due(now, true)

  // Nothing is offered twice, and nothing counts as kept until the browser says so.
  claim not @is_due(now, true) and @kept == old @kept

  if not @is_due(now, true) { return false }
  @offered = now
  @standing = :latest
  @is_breezes_turn = false
  true
}

// Takes the browser's answer to the last offer. Returns whether to tell the person that it failed.
pub fn Ledger.hear_answer(edit self, is_kept: Bool) -> Bool {
  claim @kept == if is_kept { old @offered } else { old @kept }
  claim result == (not is_kept and not old @is_failing) and @is_failing == not is_kept

  if is_kept { @kept = @offered } else if @standing == :latest { @standing = :unwritten }
  was_failing = replace(edit @is_failing, not is_kept)
  @is_failing and not was_failing
}

// Another tab has kept its garden.
pub fn Ledger.give_way(edit self) {
  // Only a change of the person's own is still due, whatever else happens to the garden afterward.
  claim @standing == :overtaken and every later: Edition {
    @is_due(later, true) == (later.changes != old @offered.changes)
  }

  @standing = :overtaken
}
