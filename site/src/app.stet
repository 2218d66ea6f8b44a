import widgets/shortcuts
import widgets/tabs
import widgets/toasts
import widgets/tooltips

import ./commands
import ./play
import ./saving
import ./views/board { Board }
import ./views/close_up { CloseUp }
import ./views/picker { KindTabs, NumberStepper }
import ./views/toolbar { Toolbar }
import ./views/waiter { Waiter }

// Nothing is written to the browser's storage unless it has waited on the shelf.
claim never uses Storage.set except [saving.write_waiting]

view Page() {
  var listener = shortcuts.Listener()

  <main
    class="dark"
    on.keydown={commands.run(@listener.press(event, commands.all_keys()) else return, event.repeat)}
  >
    <header>
      <hgroup>
        <h1>"Creases in the Napkin"</h1>
        <p>"You shook out the head waiter’s best fold. Which way did each crease go?"</p>
      </hgroup>
      <KindTabs/>
    </header>
    <tabs.Panel id="kinds">
      <Board key={play.on_table.name()}/>
      <footer><NumberStepper/> <Progress/></footer>
    </tabs.Panel>
    <aside class="menu-card light">
      <CloseUp/>
      <Waiter/>
      <Toolbar/>
    </aside>
    <tooltips.Tooltips/>
    <toasts.ToastList/>
  </main>
}

view Progress() {
  blanks = play.current.blanks().with_noun("crease", "creases")
  flat = play.sure_standings.count(standing => standing == :flat)

  <p class="progress">
    "{blanks} left · " <span>"{flat} of {play.standings.size} points flat"</span>
  </p>
}
