// The page's address, which names the napkin, and links, which carry its labels too.
import browser
import router

import ./logic/link
import ./making/napkin { Napkin }
import ./notices
import ./play
import ./saving

pub fn napkin_named() -> Napkin? { Napkin.named(router.query("napkin") else "") }

// This runs as the page opens too, so a napkin from a link is remembered like any other. A link's
// labels are taken just once, since the address then loses them.
task remember_napkin {
  restart on play.on_table

  if router.query("labels") is some(letters) { open_link(letters) }
  router.replace("?napkin={play.on_table.name()}")
  saving.save(:napkin_opened)
}

// If the link names no napkin, the one on the table isn't the one that its labels were meant for.
fn open_link(letters: Str) {
  if napkin_named() == play.on_table and link.read(letters, play.current.puzzle) is some(work) {
    play.take_linked_work(work)
  } else {
    notices.tell_of_damaged_link()
  }
}

// A whole link to the napkin as it stands.
pub fn link_to_work() -> Text {
  page = window.location.origin + window.location.pathname
  "{page}?napkin={play.on_table.name()}&labels={link.write(play.current.work())}"
}
