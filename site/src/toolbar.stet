// The buttons in the header, and the dialogs that they open.
import icons { Icon }
import widgets/dialog
import widgets/shortcuts
import widgets/tooltips
import ./feats { Feat }
import ./game
import ./keys
import ./saving
import ./scoreboard { FeatList, Records }
import ./sound
import ./unit_choice

pub view Toolbar() {
  var shows_feats = false
  var shows_help = false

  <button class="odd-jobs" on.click={game.begin_or_quit_round()}>
    if game.job is none {
      <Icon name={icons.timer}/>"Odd jobs"
    } else {
      <Icon name={icons.timer_off}/>"Quit"
    }
  </button>
  <button class="ghost" data-tip="Feats" id="feats" on.click={@shows_feats = true}>
    <Icon name={icons.trophy}/>
    <span class="sr-only">"Feats "</span>
    "{saving.feats_done}/{Feat.all.size}"
  </button>
  <Tool
    label="Feet and inches"
    aria-pressed={unit_choice.is_imperial}
    on.click={unit_choice.toggle()}
  >
    <span class="unit" aria-hidden="true">"ft"</span>
  </Tool>
  <Tool label="Slow motion" aria-pressed={game.is_slow} on.click={game.toggle_slow_motion()}>
    <Icon name={icons.snail}/>
  </Tool>
  <Tool label="Mute" aria-pressed={sound.is_muted} on.click={sound.toggle_mute()}>
    <Icon name={if sound.is_muted { icons.volume_x } else { icons.volume_2 }}/>
  </Tool>
  <StartOver/>
  <Tool label="How to play" on.click={@shows_help = true}><Icon name={icons.info}/></Tool>
  <tooltips.Tooltips/>
  if @shows_help {
    <Panel title="How to play" on.close={@shows_help = false}><Help/></Panel>
  }
  if @shows_feats {
    // The records go last, since a dialog that's too tall opens scrolled to its button.
    <Panel title="Feats" on.close={@shows_feats = false}><FeatList/><Records/></Panel>
  }
}

// The claim in app.stet lets this view alone make a fresh tape, so it should hold nothing else.
pub view StartOver() {
  <Tool label="Start over" on.click={game.start_over()}><Icon name={icons.rotate_ccw}/></Tool>
}

view Help() {
  <p>
    "Drag the blade to pull it, or drop its hook on a green ring. "
    "Drag anywhere else to move the case, and scroll to tilt it."
  </p>
  <p>
    "The blade is stiff because it's curved. It turns red near its limit, and then one spot snaps "
    "flat into a blue hinge, which stays until nearly all of the load is gone."
  </p>
  <p>
    <strong>"Odd jobs"</strong>
    " is a round of six jobs. Win the first five by holding the hook in the pink ring for a second, "
    "with the case's mouth behind the chalk line. The blade has to be straight, touching nothing, "
    "and neither pinched nor hooked. For the cups, hook on and release from behind the line."
  </p>
  <p>
    "The clock runs from the cat to the cups. A fold costs 5 seconds, and then folds are free until "
    "the blade has stood for a second again. They're free during the last job too."
  </p>
  <shortcuts.Sheet commands={keys.commands}/>
}

view Tool(label: Str, children: view(), ...button) {
  <button ... class="ghost icon" aria-label={label} data-tip={label}>children()</button>
}

view Panel(title: Str, children: view(), on.close) {
  <dialog.Dialog aria-label={title} on.close={on.close()}>
    <h2>{title}</h2>
    children()
    <footer><button class="primary" on.click={on.close()}>"Back to the tape"</button></footer>
  </dialog.Dialog>
}
