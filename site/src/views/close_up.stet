// The selected point, magnified: its wedges, and how each rule stands there.
import ../logic/pattern { Point }
import ../logic/rules
import ../play
import ./checklist { Checklist }
import ./crease { CreaseButton }
import ./swatch { Swatch }

const radius = 170.0

// The place at this distance from the middle, this many steps of 45 degrees clockwise from north.
fn polar(steps: F64, distance: F64) -> (Int, Int) {
  angle = (steps * F64(rules.degrees_per_step)).to_radians()
  (nearest(angle.sin() * distance), nearest(-angle.cos() * distance))
}

fn nearest(x: F64) -> Int { x.round().to_int() else panic("off the drawing") }

pub view CloseUp() {
  point = play.pattern.points[play.selected]
  standing = play.standings[play.selected]
  labels = point.labels(play.all_labels)

  <section class="close-up" aria-label="Close-up">
    <header aria-live="polite">
      <h2>"Point {point.spot.name()}"</h2>
      <span class="standing {standing.name}">{standing.words}</span>
    </header>
    <div class="figures" key="{play.on_table.name()} {play.selected}">
      <Disc point={point}/>
      if standing == :flat {
        <Swatch directions={point.directions} wedges={point.wedges} labels={labels}/>
      } else {
        <p class="promise">"Get this point to lie flat, and watch it fold."</p>
      }
    </div>
    <Checklist wedges={point.wedges} labels={labels} standing={standing}/>
  </section>
}

view Disc(point: Point) {
  <svg class="disc" viewBox="-208 -208 416 416" role="group" aria-label="Wedges">
    for i, direction in point.directions key i {
      <Wedge
        start={F64(Int(direction))}
        steps={point.wedges[i]}
        is_narrow={rules.is_narrow(point.wedges, i)}
      />
    }
    <circle class="rim" r={radius}/>
    for i, direction in point.directions key i {
      <CreaseButton
        crease={point.creases[i]}
        name="Crease {i + 1}, {direction.words}"
        from={(0, 0)}
        to={polar(F64(Int(direction)), radius)}
        is_tab_stop={true}
      />
      (x, y) = polar(F64(Int(direction)), radius + 22.0)
      <text class="key" x={x} y={y} aria-hidden="true">"{i + 1}"</text>
    }
    <circle class="hub" r="10"/>
  </svg>
}

view Wedge(start: F64, steps: Int, is_narrow: Bool) {
  (x1, y1) = polar(start, radius)
  (x2, y2) = polar(start + F64(steps), radius)
  (x, y) = polar(start + F64(steps) / 2.0, radius * 0.7)

  <g class="wedge" class.narrowest={is_narrow}>
    <path d="M0 0L{x1} {y1}A{radius} {radius} 0 0 1 {x2} {y2}Z"/>
    <text x={x} y={y}>"{steps * rules.degrees_per_step}°"</text>
  </g>
}
