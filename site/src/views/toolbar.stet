import icons { Icon }

import ../play

pub view Toolbar() {
  <div class="toolbar">
    // This stays one button as its job changes, so that it keeps the keyboard's focus.
    <button
      class="primary"
      on.click={
        if play.is_solved { play.open(play.on_table.moved(1)) } else { play.ask_for_hint() }
      }
    >
      if play.is_solved {
        "Another napkin"
      } else if play.offered_hint is none {
        "Hint"
      } else {
        "Label it"
      }
    </button>
    <Tool
      label="Undo"
      icon={icons.undo_2}
      disabled={not play.can_undo}
      on.click={play.undo_step()}
    />
    <Tool
      label="Redo"
      icon={icons.redo_2}
      disabled={not play.can_redo}
      on.click={play.redo_step()}
    />
    <Tool
      label="Start over"
      icon={icons.eraser}
      disabled={play.current.is_untouched()}
      on.click={play.start_over()}
    />
  </div>
}

view Tool(label: Str, icon: icons.Drawing, ...button) {
  <button class="ghost icon" aria-label={label} data-tip={label} ...><Icon name={icon}/></button>
}
