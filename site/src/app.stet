import widgets/toasts
import widgets/tooltips
import ./controls
import ./garden/tray { grain_total }
import ./help { Help }
import ./keeper
import ./keys
import ./stage { Stage }
import ./state

live caption = match state.play.guide() {
  _ if state.play.is_stuck() => "There's no room for the rake there."
  some(:stone(_)) => "Following a stone."
  some(:island(_)) => "Following an island."
  some(:furrow(_)) => "Following a furrow."
  some(:rim) => "Following the rim."
  none if state.play.gesture is :raking(_) => "Following your hand."
  none => state.kit.tool.hint
}

view Page() {
  if state.is_open { <Room/> }
}

view Room() {
  <div class="room dark" on.keydown={keys.run_shortcut(event)}>
    <header><h1>"A Rake for " <em>"Quiet Sand"</em></h1></header>
    <main>
      <Stage/>
      <p class="caption" role="status">{@caption}</p>
    </main>
    <aside aria-label="Controls">
      <section><controls.Tools/></section>
      <section class="weather"><controls.Weather/></section>
      <footer>
        <controls.Actions/>
        <p class="grains">"{grain_total.with_commas()} grains, always"</p>
      </footer>
    </aside>
    if state.shows_help { <Help/> }
    <tooltips.Tooltips/>
    <toasts.ToastList/>
  </div>
}
