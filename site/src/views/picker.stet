// The controls that choose a napkin.
import browser
import icons { Icon }
import widgets/tabs

import ../making/napkin { Kind }
import ../play
import ../saving

// The tabs take Left and Right while they have the focus, so a mouse or a finger gives it to the
// napkin instead, which is in the page's one `tabs.Panel`. Scrolling would take the tab from under
// the pointer before its click.
fn focus_napkin() {
  panel = document.query_selector("[role=tabpanel]") else panic("the tabs have no panel")
  panel.focus(prevent_scroll: true)
}

pub view KindTabs() {
  <tabs.Tabs
    id="kinds"
    aria-label="Size of napkin"
    items={Kind.all}
    selected={play.on_table.kind}
    on.select={play.open_kind(value)}
    on.mousedown.prevent={focus_napkin()}
  >
    view label(kind) {
      done = saving.saved.drawer.done_count(kind)
      <span class="kind">
        "{kind.title} "
        <small>
          if done > 0 { "{done} done" } else { "{kind.size} × {kind.size}" }
        </small>
      </span>
    }
  </tabs.Tabs>
}

pub view NumberStepper() {
  <div class="stepper">
    <button
      class="ghost icon"
      aria-label="Previous napkin"
      on.click={play.open(play.on_table.moved(-1))}
    >
      <Icon name={icons.chevron_left}/>
    </button>
    <span class="napkin-name" aria-live="polite">
      "{play.on_table.kind.title} No. {play.on_table.number}"
    </span>
    <button
      class="ghost icon"
      aria-label="Next napkin"
      on.click={play.open(play.on_table.moved(1))}
    >
      <Icon name={icons.chevron_right}/>
    </button>
  </div>
}
