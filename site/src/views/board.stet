// The unfolded napkin, with its creases and meeting points.
import ../logic/pattern { Pattern }
import ../logic/rules { Label }
import ./cloth { Cloth, place, side }

pub view Board(pattern: Pattern, labels: [Label]) {
  <svg class="board" viewBox="-44 -44 {side + 64} {side + 64}" role="group" aria-label="Napkin">
    <Cloth size={pattern.size}/>
    for at, crease in pattern.creases key at {
      (x1, y1) = place(crease.from, pattern.size)
      (x2, y2) = place(crease.to, pattern.size)
      <g class="crease {labels[at].name}"><path class="thread" d="M{x1} {y1}L{x2} {y2}"/></g>
    }
    for at, point in pattern.points key at {
      (x, y) = place(point.spot, pattern.size)
      <circle class="point" cx={x} cy={y} r="12"/>
    }
  </svg>
}
