// Light and shade for the facets of cloth between the creases, so that ridges seem to stand up as
// they're labeled. This is only for the eye, and no rule depends on it.
import vectors { vec2 }

import ../logic/grid { Direction, Spot }
import ../logic/pattern { Crease, Pattern }
import ../logic/rules { Label }

// The lamp is above the top left, and off the diagonal, so that no crease points straight at it.
const toward_lamp = vec2(-0.42, -0.91)

// A side of a facet, which has the facet on its right.
data Edge { from: Spot, to: Spot }

fn Edge.direction(self) -> Direction { @from.direction_to(@to) }

fn edges_of(pattern: Pattern) -> List<Edge> {
  var edges = pattern.creases.flat_map(it => [
    Edge { from: it.from, to: it.to },
    Edge { from: it.to, to: it.from },
  ])
  var from = Spot { x: 0, y: 0 }
  for along_hem in [Direction.east, Direction.south, Direction.west, Direction.north] {
    for _ in 0..pattern.size {
      edges.push(Edge { from, to: from.step(along_hem) })
      from = from.step(along_hem)
    }
  }

  edges
}

fn sharpest_right_turn(edges: [Edge], edge: Edge) -> Edge {
  onward = edges.filter(next => next.from == edge.to and next.to != edge.from)
  back = Int(edge.direction().opposite())
  onward.min_by(next => (back - Int(next.direction())).floor_mod(8)) else panic("a loose end")
}

// `sides` has the facets on the right and the left of each crease.
pub type Facets { pub readonly outlines: List<List<Spot>>, sides: List<(Int, Int)> }

pub fn Facets.of(pattern: Pattern) -> Facets {
  edges = edges_of(pattern)
  var outlines = List<List<Spot>>(), owners = Map<Edge, Int>()
  for first in edges {
    var edge = first, outline = List<Spot>()
    while not owners.has(edge) {
      owners[edge] = outlines.size
      outline.push(edge.from)
      edge = sharpest_right_turn(edges, edge)
    }

    if not outline.is_empty() { outlines.push(outline) }
  }

  sides = pattern.creases.map(
    it => (owners[Edge { from: it.from, to: it.to }], owners[Edge { from: it.to, to: it.from }])
  )
  Facets { outlines, sides }
}

// How much brighter the cloth is on the right of a crease than on its left.
fn contrast(crease: Crease, label: Label) -> F64 {
  rightward = vec2(F64(crease.from.y - crease.to.y), F64(crease.to.x - crease.from.x))
  facing = rightward.normalize_or_zero().dot(toward_lamp)
  match label {
    :blank => 0.0
    :ridge => facing
    :valley => -facing
  }
}

// Each facet's brightness, from about -1 to 1. The creases can't all have just the contrast that
// they ask for, so each one nudges its two facets, again and again.
pub fn Facets.brightness(self, creases: [Crease], labels: [Label]) -> List<F64> {
  var light = List.filled(@outlines.size, 0.0)
  for _ in 0..12 {
    for at, (right, left) in @sides {
      nudge = 0.1 * (contrast(creases[at], labels[at]) - (light[right] - light[left]))
      light[right] += nudge
      light[left] -= nudge
    }
  }

  light
}
