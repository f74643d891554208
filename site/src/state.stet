// What the page knows, and the ways to change it.
import widgets/toasts
import ./garden/garden { Garden, Refusal, most_fences, most_stones }
import ./garden/grid { Area, Point }
import ./garden/rake { Head }
import ./keepsake { Keepsake }
import ./opening { opening_play }
import ./picture/light { Hour }
import ./play { Play }
import ./tools { Kit, StoneSize, Tool }

pub type Input = pointer(id: Int) | keys

// Nothing is shown until it's known whether a garden has been kept.
pub var is_open = false

pub var play = Play(Garden(), 0)
pub var kit = Kit {}
pub var hour: Hour = 17.5
pub var is_breezy = false
pub var shows_help = false

// What last pressed or moved the hand. While it's pressing, nothing else moves the hand.
pub var holder: Input = :keys

var light_changes = 0

pub live edition = @play.edition(@light_changes)

pub fn open_afresh() {
  @play = opening_play(first_seed())
  @is_open = true
}

pub fn open_with(keepsake: Keepsake) {
  @play = Play(keepsake.garden, first_seed())
  @hour = keepsake.hour
  @is_open = true
}

fn first_seed() -> u16 { u16.wrap(Random.below(65536)) }

pub fn choose_tool(tool: Tool) {
  if @play.is_pressing() { @play.interrupt() }
  @kit.tool = tool
}

pub fn choose_stone_size(size: StoneSize) { @kit.stone_size = size }

pub fn choose_head(head: Head) {
  @kit.head = head
  @play.choose_head(head)
}

pub fn set_guided(is_guided: Bool) { @kit.is_guided = is_guided }

pub fn set_hour(hour: Hour) {
  if hour != @hour { @light_changes += 1 }
  @hour = hour
}

pub fn set_breezy(is_breezy: Bool) { @is_breezy = is_breezy }

pub fn show_help(is_shown: Bool) {
  if @play.is_pressing() { @play.interrupt() }
  @shows_help = is_shown
}

fn is_pressing_with(input: Input) -> Bool { @play.is_pressing() and @holder == input }

// Whether some pointer other than this input is pressing.
pub fn is_held_by_another(input: Input) -> Bool {
  @play.is_pressing() and @holder != input and @holder != :keys
}

// A second finger is ignored, but a pointer can take over from the keys.
pub fn press(input: Input, place: Point) {
  if is_held_by_another(input) { return }
  @holder = input
  @play.press(@kit, place)
}

pub fn move_to(input: Input, place: Point) {
  if @play.is_pressing() and @holder != input { return }
  @holder = input
  @play.move_to(@kit, place)
}

pub fn release(input: Input) {
  if is_pressing_with(input) and @play.release() is some(refusal) { toasts.show(explain(refusal)) }
}

pub fn cancel(input: Input) {
  if is_pressing_with(input) { @play.interrupt() }
}

pub fn interrupt() { @play.interrupt() }

pub fn withdraw_hand() { @play.withdraw_hand() }

fn explain(refusal: Refusal) -> Text {
  match refusal {
    :too_many_stones => "The tray has room for {most_stones} stones. Drag one off the sand first."
    :stone_in_the_way => "That's too close to a stone."
    :too_many_fences => "There's straw for {most_fences} fences. Click one to pull it up."
    :fence_in_the_way => "That's too close to a fence."
    :too_short => "Drag a line to plant a fence."
  }
}

pub fn undo() { @play.undo() }

pub fn redo() { @play.redo() }

pub fn start_over(keeps_things: Bool) { @play.start_over(keeps_things) }

pub fn toggle_gardener() {
  if @play.is_watching() { @play.interrupt() } else { @play.call_gardener(Random.below(20)) }
}

// Moves the garden on by one frame, and returns where the sand has changed.
pub fn advance(seconds: F64) -> List<Area> {
  if @is_breezy { @play.blow(seconds) }
  @play.advance(seconds)
}

// A button that's let go in another window is never reported.
task interrupt_on_blur {
  loop {
    await Window.wait_for(["blur"])
    if @play.is_pressing() { @play.interrupt() }
  }
}
