import ./making/napkin { Napkin }
import ./views/board { Board }

live puzzle = Napkin { kind: :dinner, number: 1 }.puzzle()

view Page() {
  <main class="dark">
    <header>
      <hgroup>
        <h1>"Creases in the Napkin"</h1>
        <p>"You shook out the head waiter’s best fold. Which way did each crease go?"</p>
      </hgroup>
    </header>
    <Board pattern={@puzzle.pattern} labels={@puzzle.givens}/>
  </main>
}
