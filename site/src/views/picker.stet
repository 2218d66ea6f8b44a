// The controls that choose a napkin.
import icons { Icon }
import widgets/tabs

import ../making/napkin { Kind }
import ../play

pub view KindTabs() {
  <tabs.Tabs
    id="kinds"
    aria-label="Size of napkin"
    items={Kind.all}
    selected={play.on_table.kind}
    on.select={play.open_kind(value)}
  >
    view label(kind) {
      done = play.done_count(kind)
      <span class="kind">
        "{kind.title} "
        <small>
          if done > 0 { "{done} done" } else { "{kind.size} × {kind.size}" }
        </small>
      </span>
    }
  </tabs.Tabs>
}

pub view NumberStepper() {
  <div class="stepper">
    <button
      class="ghost icon"
      aria-label="Previous napkin"
      on.click={play.open(play.on_table.moved(-1))}
    >
      <Icon name={icons.chevron_left}/>
    </button>
    <span class="napkin-name" aria-live="polite">
      "{play.on_table.kind.title} No. {play.on_table.number}"
    </span>
    <button
      class="ghost icon"
      aria-label="Next napkin"
      on.click={play.open(play.on_table.moved(1))}
    >
      <Icon name={icons.chevron_right}/>
    </button>
  </div>
}
