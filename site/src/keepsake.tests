import ./garden/grid { point }
import ./garden/slump { slump }
import ./opening { opening_play }
import ./play { Play }
import ./tools { Kit, StoneSize, Tool }
import ./test_helpers/gestures { come_to_rest, drag_and_settle, rake_row, rub, runs_true }
import ./test_helpers/packing { Flaw, pack, spoiled }

fn brought_back(garden: Garden) -> Garden {
  kept = unpack(pack(garden, 20.0)) else panic("the garden was refused")
  expect kept.hour == 20.0
  expect kept.garden.tray == garden.tray and kept.garden.fences == garden.fences
  expect kept.garden.furrows == garden.furrows
  kept.garden
}

// There's a large stone at (400, 420), a fence, and a row at 200.
fn small_garden() -> Garden {
  var play = Play(Garden(), 0)
  at = point(400.0, 420.0)
  drag_and_settle(edit play, Kit { tool: :stone, stone_size: :large }, at, at)
  drag_and_settle(edit play, Kit { tool: :fence }, point(100.0, 350.0), point(100.0, 450.0))
  rake_row(edit play, 200.0)
  play.garden
}

test "a garden comes back with every grain where it was, and stays so, and its furrows guide" {
  garden = small_garden()
  var play = Play(brought_back(garden), 0)
  come_to_rest(edit play)
  expect play.garden.tray == garden.tray and play.garden.tray.grains.sum() == 86_507_520
  expect runs_true(play, 250.0)
}

test "a stroke that's made after a garden comes back is newer than all that were kept" {
  var play = Play(Garden(), 0)
  for y in [200.0, 240.0] { rake_row(edit play, y) }
  for y in [236.0, 260.0] { rub(edit play, y) }
  var garden = brought_back(play.garden)
  expect runs_true(Play(garden, 0), 240.0) and garden.number_a_stroke() == 3
}

test "sand that was still sliding when it was kept comes to rest" {
  var garden = brought_back(opening_play(0).garden)
  var before = copy garden.tray
  expect slump(edit before, grid.whole_tray)
  garden.settle_fully()
  var after = copy garden.tray
  expect not slump(edit after, grid.whole_tray)
}

// The places go a little beyond the rim on every side.
data Drag { tool: Tool, size: StoneSize, from: (u8, u8), to: (u8, u8) }

test "whatever the tools make comes back just as it was" (drags: [Drag; 6]) {
  set_time_limit(2m)
  var play = Play(Garden(), 0)
  for it in drags {
    kit = Kit { tool: it.tool, stone_size: it.size }
    ends = [it.from, it.to].map(((x, y)) => point(3.1 * F64(x) - 9.0, 2.1 * F64(y) - 9.0))
    play.press(kit, ends[0])
    play.move_to(kit, ends[1])
    _ = play.release()
  }

  _ = brought_back(play.garden)
}

test "a full tray comes back, with nine stones at the rim and the six longest fences" {
  set_time_limit(2m)
  var play = Play(Garden(), 0)
  for i in 0..9 {
    at = point(767.0 * F64(i % 5) / 4.0, 511.0 * F64(i / 5))
    drag_and_settle(edit play, Kit { tool: :stone, stone_size: :large }, at, at)
  }

  for i in 0..6 {
    y = 140.0 + 41.3 * F64(i)
    drag_and_settle(edit play, Kit { tool: :fence }, point(-5.0, y), point(700.0, y + 17.0))
  }

  play.call_gardener(3)
  while play.is_watching() { _ = play.advance(1.0) }
  expect play.garden.tray.stones.size == 9 and play.garden.fences.size == 6
  _ = brought_back(play.garden)
}

test "bytes that are cut short, added to or changed anywhere aren't read" (place: u32, flip: u8) {
  set_time_limit(2m)
  var packed = pack(Garden(), 12.0)
  at = Int(place) % packed.size
  expect unpack(packed[..at]) is none and unpack(packed[..packed.size - 1 - at]) is none
  expect unpack(packed + [flip]) is none
  packed[at] ^= max(flip, 1)
  expect unpack(packed) is none
}

test "a garden that breaks a rule isn't read, even if its checksum is right" {
  set_time_limit(2m)
  garden = small_garden()
  expect unpack(spoiled(garden, none)) is not none
  expect Flaw.all.filter(flaw => unpack(spoiled(garden, flaw)) is not none) == []
}

test "damage that has been given a fresh checksum causes no panic, and loses no grain" (
  place: u8,
  is_in_marks: Bool,
  byte: u8,
) {
  set_time_limit(2m)
  var play = Play(Garden(), 0)
  drag_and_settle(edit play, Kit { tool: :fence }, point(100.0, 350.0), point(100.0, 450.0))
  drag_and_settle(edit play, Kit {}, point(100.0, 200.0), point(140.0, 200.0))
  var packed = pack(play.garden, 12.0)
  packed.truncate(packed.size - 4)
  packed[if is_in_marks { packed.size - 1 - place } else { Int(place % 90) }] = byte
  packed.put_le32(crc.crc32(0, packed))

  kept = unpack(packed) else return
  play = Play(kept.garden, 0)
  drag_and_settle(edit play, Kit {}, point(90.0, 250.0), point(150.0, 250.0))
  expect play.garden.tray.grains.sum() == 86_507_520
}
