// The panel beside the tray.
import ./garden/rake { Head }
import ./picture/light
import ./state

pub view RakeOptions() {
  <div class="segmented" role="group" aria-label="Width of the rake">
    for head in Head.all {
      <button aria-pressed={state.kit.head == head} on.click={state.choose_head(head)}>
        "{head.teeth} teeth"
      </button>
    }
  </div>
  <label class="toggle">
    "Ease into line"
    <input
      type="checkbox"
      role="switch"
      checked={state.kit.is_guided}
      on.change={state.set_guided(checked)}
    />
  </label>
}

pub view Weather() {
  <div class="sun">
    <label for="hour">"Light"</label>
    <output for="hour">{light.name_of(state.hour)}</output>
    <input
      id="hour"
      type="range"
      min="6"
      max="22"
      step="0.25"
      aria-valuetext={light.name_of(state.hour)}
      value={state.hour}
      on.input={state.set_hour(value)}
    />
  </div>
}
