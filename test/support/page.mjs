// Finding and clicking the page's controls, for the scripts to share.
export const onNapkin = name => `.board .crease[aria-label^="${name}:"]`

// This runs in the page. A click that a script makes doesn't move the focus unless it's asked to.
export async function click(selector, { takesFocus = false } = {}) {
  while (!document.querySelector(selector)) await new Promise(requestAnimationFrame)
  if (takesFocus) document.querySelector(selector).focus()
  document.querySelector(selector).dispatchEvent(new MouseEvent("click", { bubbles: true }))
  await new Promise(requestAnimationFrame)
}
