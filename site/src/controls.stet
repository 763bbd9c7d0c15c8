// The buttons under the room.
import icons { Icon }
import ./game
import ./holds { Hold }
import ./physics/tape { Tape }

pub view Controls() {
  // A button never swaps in a fresh tape, which would be a way round the fold rules.
  claim before Tape.new(_) { false }

  <div class="controls">
    <HoldButton hold={:wind_in}><Icon name={icons.arrow_left_to_line}/>"Wind in"</HoldButton>
    <HoldButton hold={:feed_out} class="feed">
      <Icon name={icons.arrow_right_from_line}/>"Feed out"
    </HoldButton>
    <button on.click={game.turn_over()}><Icon name={icons.refresh_cw}/>"Turn over"</button>
    <button on.click={game.shake(:bounce)}><Icon name={icons.move_vertical}/>"Bounce"</button>
    <button on.click={game.shake(:waggle)}><Icon name={icons.activity}/>"Waggle"</button>
    <TiltSlider/>
    <HookButton/>
    <button class="release" on.click={game.toggle_lock()}>
      if game.tape.drive == :released {
        <Icon name={icons.lock}/>"Lock"
      } else {
        <Icon name={icons.lock_open}/>"Release"
      }
    </button>
  </div>
}

view HookButton() {
  <button on.click={game.hook_or_fetch()}>
    if not game.tape.is_held {
      <Icon name={icons.hand}/>"Fetch it"
    } else if game.tape.grip.is_hooking() {
      <Icon name={icons.unlink}/>"Unhook"
    } else {
      <Icon name={icons.anchor}/>"Hook on"
    }
  </button>
}

// While it has the focus, it keeps the arrow keys from moving the case.
view TiltSlider() {
  live degrees = game.tilt_degrees.round().to_int_clamped()

  <label>
    <span id="tilt">"Tilt {@degrees}°"</span>
    <input
      type="range"
      aria-label="Tilt"
      min="-80"
      max="80"
      step="5"
      value={@degrees}
      on.keydown={if event.key.starts_with("Arrow") { event.stop_propagation() }}
      on.input={game.tilt_to(F64(value))}
    />
  </label>
}

// It works for as long as it's held, by a pointer or a key. The key's coming up is left to
// `keys.lift`. A screen reader can only click it, which counts as the briefest of holds.
view HoldButton(hold: Hold, children: view(), ...button) {
  <button
    ...
    class="hold"
    class.held={game.holds.has(hold)}
    on.pointerdown={if event.button == 0 { game.begin(hold, :pointer(event.id)) }}
    on.pointermove={if not is_over_element(event) { game.end(hold, :pointer(event.id)) }}
    on.pointerup={game.end(hold, :pointer(event.id))}
    on.pointerleave={game.end(hold, :pointer(event.id))}
    on.pointercancel={game.end(hold, :pointer(event.id))}
    on.keydown={
      if event.key is " " | "Enter" {
        event.prevent_default()
        game.begin(hold, :button_key(event.code))
      }
    }
    on.blur={game.end_all(holder => holder is :button_key(_))}
    on.contextmenu={event.prevent_default()}
    on.click={
      if event.click_count == 0 {
        game.begin(hold, :screen_reader)
        game.end(hold, :screen_reader)
      }
    }
  >
    children()
  </button>
}

// A pointer that's down isn't reported as leaving until it lifts.
fn is_over_element(event: PointerEvent) -> Bool {
  0.0 <= event.x <= event.width and 0.0 <= event.y <= event.height
}
