// The napkin itself, under its creases.
import ../logic/grid { Spot }
import ../logic/pattern { Pattern }
import ../logic/rules { Label }
import ../pictures/relief { Facets }

// The napkin's side in the drawing's units. Every size of grid divides it evenly.
pub const side = 960

pub fn place(spot: Spot, size: Int) -> (Int, Int) { (spot.x * side / size, spot.y * side / size) }

view Relief(pattern: Pattern, labels: [Label]) {
  live facets = Facets.of(pattern)
  live brightness = @facets.brightness(pattern.creases, labels)

  for at, outline in @facets.outlines key at {
    corners = outline.map(spot => place(spot, pattern.size)).map(((x, y)) => "{x},{y}")
    light = @brightness[at].clamp(-1.0, 0.7)
    <polygon
      class="facet"
      points={corners.join(" ")}
      fill="hsl(40 {44.0 + 22.0 * light}% {86.0 + 16.0 * light}%)"
    />
  }
}

pub view Cloth(pattern: Pattern, labels: [Label]) {
  size = pattern.size

  <g aria-hidden="true">
    <pattern id="weave" width="6" height="6" patternUnits="userSpaceOnUse">
      <path class="weave" d="M0 1.5H3M3 4.5H6M4.5 0V3M1.5 3V6"/>
    </pattern>
    // A blur would be smoother than these layers, but is slow to repaint at each change.
    for spread in 0..18 by 3 {
      <rect
        class="shadow"
        x={4 - spread}
        y={9 - spread}
        width={side + 2 * spread}
        height={side + 2 * spread}
        rx={spread}
      />
    }
    <rect class="linen" width={side} height={side}/>
    <Relief pattern={pattern} labels={labels}/>
    <rect width={side} height={side} fill="url(#weave)"/>
    <rect class="hem" x="16" y="16" width={side - 32} height={side - 32}/>
    for line in 0..=size {
      at = line * side / size
      <path class="grid" d="M{at} 0V{side}M0 {at}H{side}"/>
      <text x={at} y="-24">{grid.column_name(line)}</text>
      <text x="-26" y={at}>"{line + 1}"</text>
    }
  </g>
}
