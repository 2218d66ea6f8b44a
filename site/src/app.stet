import widgets/toasts

import ./play
import ./views/board { Board }

view Page() {
  <main class="dark">
    <header>
      <hgroup>
        <h1>"Creases in the Napkin"</h1>
        <p>"You shook out the head waiter’s best fold. Which way did each crease go?"</p>
      </hgroup>
    </header>
    <Board/>
    <p class="progress">
      flat = play.standings.count(standing => standing == :flat)
      "{play.current.blanks().with_noun("crease", "creases")} left · {flat} of {play.standings.size} points flat"
    </p>
    <toasts.ToastList/>
  </main>
}
