// Keeps the garden in the browser, and brings it back at the next visit.
import browser
import router
import storage
import widgets/toasts
import ./keepsake { Keepsake, Packer, checksum_size, parts_of, unpack }
import ./ledger { Edition, Ledger }
import ./state

// The garden is one file, which a browser replaces whole or not at all.
const file_key = "garden"

// How often the breeze's work is kept.
const breeze_interval = 5s

// This stops a slider that's being dragged from keeping the disk busy.
const rest_between_keeps = 200ms

// A browser that hasn't answered by now mustn't leave the page empty.
const longest_read = 10s

const notice_time = 12s

type Found = nothing | garden(Keepsake) | unreadable

var ledger = Ledger()

// The checksum of the file as this tab last saw it, which tells one garden from another. It's empty
// if there was no file, and none if the browser wouldn't say.
var last_checksum: List<u8>? = none

// The browser says only that the file may have changed, as it does to any page that comes back by
// the Back button.
var has_news = false

live other_tabs = storage.watch(file_key, on.outside_change: @has_news = true)

task open_garden {
  found = await race(
    () => await find_garden(),
    () => {
      await sleep(longest_read)
      Found.unreadable
    },
  )

  if found is :garden(keepsake) { state.open_with(keepsake) } else { state.open_afresh() }
  if found is :unreadable {
    toasts.show(
      "Your kept garden couldn't be read, so here's a new one.",
      kind: :warning,
      duration: notice_time,
    )
  }
}

fn find_garden() -> Found {
  stored = await Storage.get_file(file_key)
  if stored is :missing {
    @last_checksum = []
    return :nothing
  }

  :found(file) = stored else return :unreadable
  packed = await Files.read_bytes(file) else return :unreadable
  @last_checksum = checksum_of(packed)
  unpack(packed).map(Found.garden) else :unreadable
}

fn checksum_of(packed: [u8]) -> List<u8> { packed[max(packed.size - checksum_size, 0)..].list() }

fn find_checksum() -> List<u8>? {
  match await Storage.get_file(file_key) {
    :missing => []
    :failed(_) => none
    :found(file) => {
      size = Files.size(file)
      await Files.read_bytes(Files.slice(file, max(size - checksum_size, 0), size))
    }
  }
}

// Gives way if another tab has kept its garden since this one last looked.
fn look_for_a_newer_garden() {
  had_news = replace(edit @has_news, false)
  found = await find_checksum()
  is_newer = match (found, @last_checksum) {
    (some(stored), some(known)) => not stored.is_empty() and stored != known
    else => had_news
  }

  if is_newer { @ledger.give_way() }
  if found is not none { @last_checksum = found }
}

live is_due = @ledger.is_due(state.edition, state.play.finished_garden().is_at_rest())

task keep_up {
  run while state.is_open

  loop {
    await until @has_news or @is_due
    if @has_news { await look_for_a_newer_garden() }
    if not @is_due { continue }
    edition = state.edition
    packed = await pack_garden()
    await take_turn(edition, packed)
    await sleep(rest_between_keeps)
  }
}

// Packs the garden as it was when this was called.
fn pack_garden() -> List<u8> {
  parts = parts_of(state.play.finished_garden(), state.hour)
  var packer = Packer()
  for part in parts {
    // This lets a stroke go on. A hidden tab has none, and its timers are slow.
    if Window.is_visible() { await sleep(1ms) }
    packer.add(part)
  }

  packer.finish()
}

// Tabs take turns, so that no other can write between this one's look and its write. A browser that
// has no locks for this site, as over plain HTTP, may still keep its garden.
fn take_turn(edition: Edition, packed: [u8]) {
  if not window.is_secure_context { return await keep(edition, packed) }
  _ = await navigator.locks.request(file_key, _ => await keep(edition, packed)) catch _ {
    await keep(edition, packed)
  }
}

fn keep(edition: Edition, packed: [u8]) {
  await look_for_a_newer_garden()
  if not @ledger.offer(edition) { return }
  file = Files.from_bytes(file_key, "application/octet-stream", packed)
  is_kept = await Storage.set_file(file_key, file)
  if is_kept { @last_checksum = checksum_of(packed) }
  if @ledger.hear_answer(is_kept) {
    toasts.show(
      "This browser can't keep your garden just now. Save a picture if you like it.",
      kind: :warning,
      duration: notice_time,
    )
  }
}

task pace_the_breeze {
  loop {
    await sleep(breeze_interval)
    @ledger.give_breeze_a_turn()
  }
}

task ask_before_losing_work {
  run while @ledger.has_unkept_change(state.edition) or state.play.is_midway()

  await router.ask_before_leaving("Leave your garden? Your last change isn't kept yet.")
}
