// The places in the browser's history. Two can have the same address, so they go by the browser's
// key for each.
import browser
import router
import web

pub type Place = Text

pub fn present_place() -> Place {
  window.navigation.current_entry?.key else panic("a page that's open is in the history")
}

// Goes to the place before this one, and gives that. If the browser has forgotten it, this one has
// to do. It gives none if the person goes elsewhere first.
pub fn go_back() -> Place? {
  if not window.navigation.can_go_back { return present_place() }

  // Unlike `history.back`, this can't add itself to a press of Back that's under way.
  entry = await window.navigation.back().committed() catch _ { return none }

  // The router hears of the move just after this, and would drop a change that came before.
  await sleep(0ms)
  entry.key
}

// Adds a place after this one, and gives that, or none if the person goes elsewhere first.
pub fn add_place(link: Href) -> Place? {
  left = present_place()

  // The router takes no step to the address that it's at, and a field that's unknown is ignored.
  router.step(
    if router.url.ends_with(link) { web.with_query_param(link, "kept", "yes") } else { link }
  )

  // It puts a step off if the address has been changing fast.
  while present_place() == left {
    if (await window.navigation.next_currententrychange()).navigation_type == :traverse {
      return none
    }
  }

  present_place()
}
