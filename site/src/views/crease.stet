import ../play

// The part of a crease that takes clicks tapers at each end, so that it never overlaps that of a
// crease 45 degrees away.
fn click_area(length: F64) -> Text {
  slope = 0.41
  taper = min(length / 2.0, 90.0)
  reach = taper * slope
  "M0 0L{taper} {reach}H{length - taper}L{length} 0L{length - taper} {-reach}H{taper}Z"
}

// What a screen reader is told after a crease's label.
fn qualifier(crease: Int) -> Str {
  if play.current.is_given(crease) { return ", pinned" }
  if play.current.is_held(crease) { return ", sure" }
  if play.current.trial?.guess == crease { return ", in pencil, the guess" }
  if play.current.is_penciled(crease) { ", in pencil" } else { "" }
}

// One crease, which the player can click to label. It's drawn along the x axis, and turned into
// place.
pub view CreaseButton(
  crease: Int,
  name: Str,
  from: (Int, Int),
  to: (Int, Int),
  is_tab_stop: Bool = false,
) {
  (dx, dy) = (F64(to.0 - from.0), F64(to.1 - from.1))
  length = (dx * dx + dy * dy).sqrt()
  label = play.all_labels[crease]
  is_given = play.current.is_given(crease)

  <g
    class="crease {label.name}"
    class.hinted={play.hinted_crease == crease}
    class.locked={is_given or play.current.is_held(crease) or play.is_solved}
    transform="matrix({dx / length} {dy / length} {-dy / length} {dx / length} {from.0} {from.1})"
    role="button"
    tabindex={if is_tab_stop { 0 } else { -1 }}
    aria-label="{name}: {label.name}{qualifier(crease)}"
    on.click={play.cycle(crease, is_backward: event.shift)}
    on.contextmenu.prevent={play.cycle(crease, is_backward: true)}
    on.keydown.enter={if not event.repeat { play.cycle(crease) }}
    on.keydown.space.prevent={if not event.repeat { play.cycle(crease) }}
  >
    <path class="click-area" d={click_area(length)}/>
    <path class="glow" d="M0 0H{length}"/>
    if play.current.is_penciled(crease) {
      <Sleeve length={length} is_guess={play.current.trial?.guess == crease}/>
    }
    <path class="thread" d="M0 0H{length}"/>
    if is_given {
      <path class="pin" d="M{length / 2.0} -13l15 13l-15 13l-15 -13Z"/>
    }
  </g>
}

// Pencil lies in an outlined sleeve, and the guess has a blot. Both leave the thread in plain
// sight, so that a short valley still shows its dashes.
pub view Sleeve(length: F64, is_guess: Bool) {
  if is_guess { <circle class="blot" cx={length / 2.0} r="25"/> }
  <rect class="sleeve" y="-11" width={length} height="22" rx="11"/>
}
