// The unfolded napkin, with its creases and meeting points.
import ../logic/pattern { Point }
import ../play
import ./cloth { Cloth, place, side }
import ./crease { CreaseButton }
import ./cutlery { Cutlery }

// The point that the mouse came to last, which leaves the edge of its halo to the creases. The
// others keep theirs, since a browser picks a finger's target before the page hears that it's a
// finger.
var near_mouse: Int? = none

// How far from a point the mouse selects it. That's its whole halo, unless that would come within
// a pixel or so of the middle half of a crease that's one square long.
fn mouse_reach(size: Int) -> Int { min(34, side / size / 4 - 2) }

pub view Board() {
  size = play.pattern.size

  <svg
    class="board"
    class.solved={play.is_solved}
    viewBox="-44 -44 {side + 64} {side + 64}"
    role="group"
    aria-label="Napkin"
    on.pointerover={if event.touch or event.pen { @near_mouse = none }}
  >
    <Cutlery/>
    <Cloth pattern={play.pattern} labels={play.current.labels}/>
    for at, line in play.pattern.creases key at {
      <CreaseButton
        crease={at}
        name={line.name()}
        from={place(line.from, size)}
        to={place(line.to, size)}
      />
    }
    for at, point in play.pattern.points key at { <PointMarker at={at} point={point}/> }
  </svg>
}

view PointMarker(at: Int, point: Point) {
  (x, y) = place(point.spot, play.pattern.size)
  standing = play.standings[at]

  <g
    class="point {standing.name}"
    transform="translate({x} {y})"
    role="button"
    tabindex="-1"
    aria-pressed={at == play.selected}
    aria-label="Point {point.spot.name()}: {standing.words}"
    on.pointerover={if not (event.touch or event.pen) { @near_mouse = at }}
    on.click={play.select(at)}
    on.keydown.enter={play.select(at)}
  >
    <circle class="halo" class.near-mouse={@near_mouse == at} r="32"/>
    if @near_mouse == at { <circle class="reach" r={mouse_reach(play.pattern.size)}/> }
    if play.is_solved {
      <circle class="ripple" r="15" style.animation-delay="{(x + y) / 2}ms"/>
    }
    <circle class="stud" r="15"/>
    match standing {
      :open => {}
      :flat => <path class="sign" d="M-6 0l4 5l8 -10"/>
      :broken | :jammed => <path class="sign" d="M0 -8V1M0 7V8"/>
    }
  </g>
}
