// A round of cloth cut from about one point, which folds itself up to show that it lies flat.
import ../logic/grid { Direction }
import ../logic/rules { Label }
import ../pictures/folding
import ../pictures/leaves { Leaf, Position, final_stack, frame_round, leaves_of }

const radius = 200.0
const folding_ms = 1600.0

fn coordinates(position: Position) -> Text {
  "{(position.x * radius).to_fixed(1)} {(position.y * radius).to_fixed(1)}"
}

pub view Swatch(directions: [Direction], wedges: [Int], labels: [Label]) {
  var percent = 0.0
  var is_held = false
  live frames = folding.motion(directions, labels)
  live stack = final_stack(@frames, wedges, labels)

  task fold_by_itself {
    run while not @is_held

    if Window.matches_media("(prefers-reduced-motion: reduce)") { @percent = 100.0 }
    start = await Window.next_frame()
    while @percent < 100.0 {
      now = await Window.next_frame()
      @percent = min(100.0, 100.0 * (now - start) / folding_ms)
    }
  }

  last = @frames.size - 1
  shown = leaves_of(@frames[(F64(last) * @percent / 100.0).to_int_clamped(0, last)], labels, @stack)
  (middle, span) = frame_round(shown)

  // The picture closes in as the cloth gets smaller, but not all the way, so it's seen to shrink.
  side = (0.5 + 0.8 * span) * radius

  <figure class="swatch">
    <svg
      viewBox="{middle.x * radius - side / 2.0} {middle.y * radius - side / 2.0} {side} {side}"
      role="img"
      aria-label="The cloth around this point, folding flat"
    >
      for leaf in shown key leaf.wedge { <Layer leaf={leaf} labels={labels}/> }
    </svg>
    <input
      type="range"
      aria-label="Fold the cloth around this point"
      min="0"
      max="100"
      value={edit @percent}
      on.input={@is_held = true}
      on.keydown={if event.key.starts_with("Arrow") { event.stop_propagation() }}
    />
    <figcaption><span>"open"</span><span>"folded"</span></figcaption>
  </figure>
}

view Layer(leaf: Leaf, labels: [Label]) {
  (hue, lightness) = if leaf.is_face_up { (42, 66.0) } else { (152, 48.0) }

  <polygon
    points="0 0 {leaf.rim.map(position => coordinates(position)).join(" ")}"
    fill="hsl({hue} {if leaf.is_face_up { 50 } else { 22 }}% {lightness + 24.0 * leaf.brightness}%)"
  />
  <Edge label={labels[leaf.wedge]} tip={leaf.rim[0]}/>
  <Edge label={labels[rules.after(leaf.wedge, labels.size)]} tip={leaf.rim[leaf.rim.size - 1]}/>
}

view Edge(label: Label, tip: Position) {
  <g class={label.name}><path class="thread" d="M0 0L{coordinates(tip)}"/></g>
}
