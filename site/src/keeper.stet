// Keeps the garden in the browser, and brings it back at the next visit.
import router
import storage
import widgets/toasts
import ./keepsake { Keepsake, Packer, parts_of, unpack }
import ./ledger { Ledger }
import ./state

// The garden is one file, which a browser replaces whole or not at all.
const file_key = "garden"

// How often the breeze's work is kept.
const breeze_interval = 5s

// This stops a slider that's being dragged from keeping the disk busy.
const rest_between_keeps = 200ms

// A browser that hasn't answered by now mustn't leave the page empty.
const longest_read = 10s

const notice_time = 12s

type Found = nothing | garden(Keepsake) | unreadable

var ledger = Ledger()

live other_tabs = storage.watch(file_key, on.outside_change: @ledger.give_way(state.edition))

task open_garden {
  found = await race(
    () => await find_garden(),
    () => {
      await sleep(longest_read)
      Found.unreadable
    },
  )

  if found is :garden(keepsake) { state.open_with(keepsake) } else { state.open_afresh() }
  if found is :unreadable {
    toasts.show(
      "Your kept garden couldn't be read, so here's a new one.",
      kind: :warning,
      duration: notice_time,
    )
  }
}

fn find_garden() -> Found {
  match await Storage.get_file(file_key) {
    :missing => :nothing
    :failed(_) => :unreadable
    :found(file) => {
      packed = await Files.read_bytes(file) else return :unreadable
      unpack(packed).map(Found.garden) else :unreadable
    }
  }
}

task keep_up {
  loop {
    await until @ledger.is_due(state.edition, state.play.finished_garden().is_at_rest())
    @ledger.offer(state.edition)
    is_kept = await keep_garden()
    if @ledger.hear_answer(is_kept) {
      toasts.show(
        "This browser can't keep your garden just now. Save a picture if you like it.",
        kind: :warning,
        duration: notice_time,
      )
    }

    await sleep(rest_between_keeps)
  }
}

// Returns whether the garden, as it was when this was called, is now on disk.
fn keep_garden() -> Bool {
  parts = parts_of(state.play.finished_garden(), state.hour)
  var packer = Packer()
  for part in parts {
    // This lets a stroke go on. A hidden tab has none, and its timers are slow.
    if Window.is_visible() { await sleep(1ms) }
    packer.add(part)
  }

  file = Files.from_bytes(file_key, "application/octet-stream", packer.finish())
  await Storage.set_file(file_key, file)
}

task pace_the_breeze {
  loop {
    await sleep(breeze_interval)
    @ledger.give_breeze_a_turn()
  }
}

task ask_before_losing_work {
  run while @ledger.has_unkept_change(state.edition) or state.play.is_midway()

  await router.ask_before_leaving("Leave your garden? Your last change isn't kept yet.")
}
