// The panel beside the tray.
import icons { Icon }
import ./garden/rake { Head }
import ./picture/light
import ./sound
import ./stage
import ./state
import ./tools { StoneSize, Tool }

pub view Tools() {
  <div class="tools" role="group" aria-label="Tool">
    for tool in Tool.all {
      <button
        class="plain"
        aria-pressed={state.kit.tool == tool}
        on.click={state.choose_tool(tool)}
      >
        <ToolIcon tool={tool}/>
        {tool.label}
      </button>
    }
  </div>
  <div class="options">
    match state.kit.tool {
      :rake => <RakeOptions/>
      :stone => <StoneOptions/>
      :fence => <p>"The breeze can't touch the shaded sand behind a fence."</p>
      :trowel => <button on.click={state.start_over(true)}>"Smooth the whole tray"</button>
    }
  </div>
}

// These are drawn here so that they match one another, and the things in the tray.
view ToolIcon(tool: Tool) {
  live outline = match tool {
    :rake => "M12 2v13M4 21v-6h16v6M8 15v6M12 15v6M16 15v6"
    :stone => "M3 17c0-5 3-11 8-11 3 0 5 2 7 5s3 5 3 6c0 2-4 2-9 2s-9 0-9-2zM11 10l3 4"
    :fence => "M5 21V6M9.5 21V3M14.5 21V5M19 21V4M2 10h20M2 16h20"
    :trowel => "M3 15h18l-2 3H5zM8 15V9h8v6M2 21.5h20"
  }

  <svg viewBox="0 0 24 24" aria-hidden="true"><path d={@outline}/></svg>
}

view StoneOptions() {
  <div class="segmented" role="group" aria-label="Size of the next stone">
    for size in StoneSize.all {
      <button aria-pressed={state.kit.stone_size == size} on.click={state.choose_stone_size(size)}>
        {size.label}
      </button>
    }
  </div>
}

view RakeOptions() {
  <div class="segmented" role="group" aria-label="Width of the rake">
    for head in Head.all {
      <button aria-pressed={state.kit.head == head} on.click={state.choose_head(head)}>
        "{head.teeth} teeth"
      </button>
    }
  </div>
  <Switch label="Ease into line" is_on={state.kit.is_guided} on.flip={state.set_guided(value)}/>
}

pub view Actions() {
  <button class="gardener" on.click={state.toggle_gardener()}>
    if state.play.is_watching() { "Stop raking" } else { "Rake it for me" }
  </button>
  <div class="actions">
    <UndoButton/>
    <IconButton label="Redo" disabled={not state.play.can_redo()} on.click={state.redo()}>
      <Icon name={icons.redo_2}/>
    </IconButton>
    <IconButton label="Clear the tray" on.click={state.start_over(false)}>
      <Icon name={icons.trash_2}/>
    </IconButton>
    <IconButton label="Save a picture" on.click={stage.save_picture()}>
      <Icon name={icons.camera}/>
    </IconButton>
    <IconButton label="Help" on.click={state.show_help(true)}>
      <Icon name={icons.circle_question_mark}/>
    </IconButton>
  </div>
}

// In the middle of a gesture, this only cancels it. The tray keeps the focus, since losing that
// would end the keyboard's gesture before the click came.
view UndoButton() {
  // A second finger's tap may or may not be sent as a click too.
  var was_second_finger = false

  <IconButton
    label="Undo"
    disabled={not state.play.can_undo()}
    on.mousedown={if state.play.is_pressing() { event.prevent_default() }}
    on.pointerup={
      @was_second_finger = state.is_held_by_another(:pointer(event.id))
      if @was_second_finger { state.undo() }
    }
    on.click={if not @was_second_finger or event.click_count == 0 { state.undo() }}
  >
    <Icon name={icons.undo_2}/>
  </IconButton>
}

view Switch(label: Str, is_on: Bool, on.flip: Bool) {
  <label class="toggle">
    {label}
    <input type="checkbox" role="switch" checked={is_on} on.change={on.flip(checked)}/>
  </label>
}

view IconButton(label: Str, children: view(), ...button) {
  <button class="ghost icon" aria-label={label} data-tip={label} ...>children()</button>
}

pub view Weather() {
  <Switch label="Breeze" is_on={state.is_breezy} on.flip={state.set_breezy(value)}/>
  <Switch label="Sound" is_on={sound.is_on} on.flip={sound.switch_to(value)}/>
  <div class="sun">
    <label for="hour">"Light"</label>
    <output for="hour">{light.name_of(state.hour)}</output>
    <input
      id="hour"
      type="range"
      min="6"
      max="22"
      step="0.25"
      aria-valuetext={light.name_of(state.hour)}
      value={state.hour}
      on.input={state.set_hour(value)}
    />
  </div>
}
