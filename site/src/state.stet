// What the page knows, and the ways to change it.
import widgets/toasts
import ./garden/garden { Refusal, most_fences, most_stones }
import ./garden/grid { Area, Point }
import ./garden/rake { Head }
import ./opening { opening_play }
import ./picture/light { Hour }
import ./tools { Kit, StoneSize, Tool }

pub var play = opening_play(u16.wrap(Random.below(65536)))
pub var kit = Kit {}
pub var hour: Hour = 17.5
pub var is_breezy = false

// The pointer that's pressing. Any other is ignored until it lifts.
var pressing_pointer: Int? = none

pub fn choose_tool(tool: Tool) {
  if @play.is_pressing() { interrupt() }
  @kit.tool = tool
}

pub fn choose_stone_size(size: StoneSize) { @kit.stone_size = size }

pub fn choose_head(head: Head) { @kit.head = head }

pub fn set_guided(is_guided: Bool) { @kit.is_guided = is_guided }

pub fn set_hour(hour: Hour) { @hour = hour }

pub fn set_breezy(is_breezy: Bool) { @is_breezy = is_breezy }

pub fn press(pointer: Int, place: Point) {
  if @play.is_pressing() { return }
  @pressing_pointer = pointer
  @play.press(@kit, place)
}

pub fn move_to(pointer: Int, place: Point) {
  if @pressing_pointer is none or @pressing_pointer == pointer { @play.move_to(@kit, place) }
}

pub fn release(pointer: Int) {
  if @pressing_pointer != pointer { return }
  @pressing_pointer = none
  if @play.release() is some(refusal) { toasts.show(explain(refusal)) }
}

pub fn cancel(pointer: Int) {
  if @pressing_pointer == pointer { interrupt() }
}

pub fn interrupt() {
  @pressing_pointer = none
  @play.interrupt()
}

fn explain(refusal: Refusal) -> Text {
  match refusal {
    :too_many_stones => "The tray has room for {most_stones} stones. Drag one off the sand first."
    :stone_in_the_way => "That's too close to a stone."
    :too_many_fences => "There's straw for {most_fences} fences. Click one to pull it up."
    :fence_in_the_way => "That's too close to a fence."
    :too_short => "Drag a line to plant a fence."
  }
}

pub fn undo() {
  @pressing_pointer = none
  @play.undo()
}

pub fn redo() {
  @pressing_pointer = none
  @play.redo()
}

pub fn start_over(keeps_things: Bool) {
  @pressing_pointer = none
  @play.start_over(keeps_things)
}

pub fn toggle_gardener() {
  was_watching = @play.is_watching()
  interrupt()
  if not was_watching { @play.call_gardener(Random.below(20)) }
}

pub fn withdraw_hand() { @play.withdraw_hand() }

// Moves the garden on by one frame, and returns where the sand has changed.
pub fn advance(seconds: F64) -> List<Area> {
  if @is_breezy { @play.blow(seconds) }
  @play.advance(seconds)
}

// A button that's let go in another window is never reported.
task interrupt_on_blur {
  loop {
    await Window.wait_for(["blur"])
    if @play.is_pressing() { interrupt() }
  }
}
