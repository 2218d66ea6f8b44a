import icons { Icon }

import ../play

pub view Toolbar() {
  <div class="toolbar">
    <Tool
      label="Undo"
      icon={icons.undo_2}
      disabled={not play.can_undo}
      on.click={play.undo_step()}
    />
    <Tool
      label="Redo"
      icon={icons.redo_2}
      disabled={not play.can_redo}
      on.click={play.redo_step()}
    />
    <Tool
      label="Start over"
      icon={icons.eraser}
      disabled={play.current.is_untouched()}
      on.click={play.start_over()}
    />
  </div>
}

view Tool(label: Str, icon: icons.Drawing, ...button) {
  <button class="ghost icon" aria-label={label} data-tip={label} ...><Icon name={icon}/></button>
}
