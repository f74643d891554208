// The keyboard: shortcuts, and a hand that the arrow keys move.
import widgets/shortcuts { Command }
import ./garden/grid { Point, height, inside_rim, point, width }
import ./garden/rake { Head }
import ./picture/layout { Layout }
import ./state
import ./tools { Tool }

// In cells a second.
const hand_speed = 140.0

// However quick a tap is, it moves the hand this many cells.
const nudge = 3.0

// The hand can go this far over the rim, so that it can put a stone away.
const overhang = 12.0

type Shortcut = tool(Tool) | head(Head) | breeze | undo | redo | help

pub const commands: List<Command<Shortcut>> = [
  Command { id: :tool(:rake), label: "Rake", keys: "r" },
  Command { id: :tool(:stone), label: "Stone", keys: "s" },
  Command { id: :tool(:fence), label: "Fence", keys: "f" },
  Command { id: :tool(:trowel), label: "Trowel", keys: "t" },
  Command { id: :head(:narrow), label: "Three teeth", keys: "3" },
  Command { id: :head(:medium), label: "Five teeth", keys: "5" },
  Command { id: :head(:wide), label: "Seven teeth", keys: "7" },
  Command { id: :breeze, label: "Breeze", keys: "b" },
  Command { id: :undo, label: "Undo", keys: "mod+z" },
  Command { id: :redo, label: "Redo", keys: "mod+shift+z" },
  Command { id: :help, label: "Help", keys: "?" },
]

var listener = shortcuts.Listener()
var held_arrows = Set<Text>()

// The arrows that have gone down since the last frame. They count for the next, even if they're up.
var tapped_arrows = Set<Text>()

pub fn run_shortcut(event: KeyEvent) {
  match @listener.press(event, commands) else return {
    :tool(tool) => state.choose_tool(tool)
    :head(head) => state.choose_head(head)
    :breeze => state.set_breezy(not state.is_breezy)
    :undo => state.undo()
    :redo => state.redo()
    :help => state.show_help(true)
  }
}

// This hears the keys while the tray has the focus.
pub fn press_on_tray(event: KeyEvent) {
  match event.key {
    "ArrowUp" | "ArrowDown" | "ArrowLeft" | "ArrowRight" => {
      if not event.repeat { @tapped_arrows.add(event.key) }
      @held_arrows.add(event.key)
    }
    " " | "Enter" if event.repeat => {}
    " " | "Enter" if state.play.is_pressing() => state.release(:keys)
    " " | "Enter" => state.press(:keys, hand())
    "Escape" => state.interrupt()
    else => return
  }

  event.prevent_default()
}

pub fn lift(event: KeyEvent) { @held_arrows.swap_remove(event.key) }

// A key that's let go while something else has the focus is never reported.
pub fn leave_tray() {
  @held_arrows.clear()
  @tapped_arrows.clear()
  state.cancel(:keys)
  state.withdraw_hand()
}

pub fn move_hand(layout: Layout, seconds: F64) {
  if @held_arrows.is_empty() and @tapped_arrows.is_empty() { return }
  (right, down) = (axis("ArrowLeft", "ArrowRight"), axis("ArrowUp", "ArrowDown"))
  stride = max(hand_speed * seconds, if @tapped_arrows.is_empty() { 0.0 } else { nudge })
  @tapped_arrows.clear()
  course = (layout.place_at(right, down) - layout.place_at(0.0, 0.0)).normalize_or_zero()
  state.move_to(:keys, inside_rim(hand() + course * stride, -overhang))
}

fn hand() -> Point { state.play.hand else point(F64(width / 2), F64(height / 2)) }

fn axis(backward: Str, forward: Str) -> F64 { F64(Int(is_down(forward)) - Int(is_down(backward))) }

fn is_down(arrow: Str) -> Bool { @held_arrows.has(arrow) or @tapped_arrows.has(arrow) }
