import icons { Icon }

import ../address
import ../logic/hint { Hint }
import ../notices
import ../play
import ./help { Help }
import ./uncopied { Uncopied }

fn hint_button_words(offered: Hint?) -> Str {
  hint = offered else return "Hint"
  match hint {
    :label(_) => "Label it"
    :guess(_) | :pencil(_) => "Pencil it"
    :conclude(_) => "Conclude it"
    :keep => "Keep it"
    :rub_out => "Rub it out"
  }
}

pub view Toolbar() {
  var shows_help = false
  var was_solved = false
  var uncopied_link: Text? = none

  // A double click mustn't skip the finish, or give away the next napkin's first hint.
  fn press_main_button(click_count: Int) {
    if click_count <= 1 { @was_solved = play.is_solved }
    if play.is_solved != @was_solved { return }
    if play.is_solved { play.open(play.on_table.moved(1)) } else { play.ask_for_hint() }
  }

  fn copy_link() {
    link = address.link_to_work()
    if await Clipboard.write(link) { notices.tell_of_copied_link() } else { @uncopied_link = link }
  }

  <div class="toolbar">
    <TrialButtons/>
    // This stays one button as its job changes, so that it keeps the keyboard's focus.
    <button class="primary" on.click={press_main_button(event.click_count)}>
      if play.is_solved { "Another napkin" } else { {hint_button_words(play.offered_hint)} }
    </button>
    <div class="tools">
      <Tool
        label="Undo"
        icon={icons.undo_2}
        disabled={not play.can_undo}
        on.click={play.undo_step()}
      />
      <Tool
        label="Redo"
        icon={icons.redo_2}
        disabled={not play.can_redo}
        on.click={play.redo_step()}
      />
      <Tool
        label="Start over"
        icon={icons.eraser}
        disabled={play.current.is_untouched()}
        on.click={play.start_over()}
      />
      <Tool label="Copy link" icon={icons.link} on.click={await copy_link()}/>
      <Tool label="How to play" icon={icons.circle_question_mark} on.click={@shows_help = true}/>
    </div>
  </div>
  if @shows_help { <Help on.close={@shows_help = false}/> }
  if @uncopied_link is some(link) { <Uncopied link={link} on.close={@uncopied_link = none}/> }
}

// All of these are always there, so that none appears under the second half of a double click.
view TrialButtons() {
  <div class="trial" role="group" aria-label="Trial in pencil">
    <button disabled={play.is_in_trial or play.is_solved} on.click={play.begin_trial()}>
      "Try it"
    </button>
    <button disabled={not play.is_in_trial} on.click={play.rub_out()}>"Rub out"</button>
    <button disabled={not play.is_in_trial} on.click={play.keep()}>"Keep"</button>
    <button disabled={play.finding is not some(:conclusive(_))} on.click={play.conclude()}>
      "Conclude"
    </button>
  </div>
}

view Tool(label: Str, icon: icons.Drawing, ...button) {
  <button class="ghost icon" aria-label={label} data-tip={label} ...><Icon name={icon}/></button>
}
