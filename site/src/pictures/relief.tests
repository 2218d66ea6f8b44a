import ../logic/helpers { labels_of, pattern_of }
import ../making/napkin { Napkin }

fn double_area(outline: [Spot]) -> Int {
  List
    .filled_by(outline.size, i => {
      (a, b) = (outline[i], outline[(i + 1) % outline.size])
      a.x * b.y - a.y * b.x
    })
    .sum()
}

test "the facets cover the napkin exactly" {
  pattern = Napkin { kind: :dinner, number: each(1..=10) }.puzzle().pattern
  areas = Facets.of(pattern).outlines.map(outline => double_area(outline))
  expect areas.all(area => area > 0) and areas.sum() == 2 * 8 * 8
}

test "a ridge is bright on the lamp's side, and a valley is dark there" {
  pattern = pattern_of(2, "A2-C2")
  facets = Facets.of(pattern)
  top = facets.outlines.find_where(it => it.has(Spot { x: 0, y: 0 })) else panic("no top")
  expect facets.brightness(pattern.creases, labels_of("R"))[top] > 0.3
  expect facets.brightness(pattern.creases, labels_of("V"))[top] < -0.3
  expect facets.brightness(pattern.creases, labels_of(".")) == [0.0, 0.0]
}
