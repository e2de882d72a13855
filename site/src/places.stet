// The places in the browser's history. Two can have the same address, so they go by the browser's
// key for each. An older browser has no keys, so there each arrival counts as a new place.
import browser
import router
import web

pub type Place = Text

// An older browser has none, and reading it then fails.
fn navigation_api() -> Navigation? {
  (window.navigation) catch _ { return none }
}

// How many times Back or Forward has brought up the studio, in an older browser.
pub var arrivals = 0

task count_arrivals {
  if navigation_api() is not none { return }
  window.on_popstate(_ => @arrivals += 1)

  // The browser may have kept the studio as it was while another page was open.
  window.on_pageshow(event => if event.persisted { @arrivals += 1 })
  await until false
}

pub fn present_place() -> Place {
  navigation = navigation_api() else return "arrival {@arrivals}"
  navigation.current_entry?.key else panic("a page that's open is in the history")
}

// Goes to a place for the cat before this one, whose link this is, and gives that. If the browser
// has forgotten hers, this one has to do. It gives none if the person goes elsewhere first.
pub fn go_back(link: Href) -> Place? {
  // An older browser only has `history.back`, which could add itself to a press of Back that's
  // under way, and so leave the studio.
  navigation = navigation_api() else return await add_place(link)
  if not navigation.can_go_back { return present_place() }
  entry = await navigation.back().committed() catch _ { return none }

  // The router hears of the move just after this, and would drop a change that came before.
  await sleep(0ms)
  entry.key
}

// Adds a place after this one, and gives that, or none if the person goes elsewhere first.
pub fn add_place(link: Href) -> Place? {
  (left, left_address) = (present_place(), router.url)

  // The router takes no step to the address that it's at, and a field that's unknown is ignored.
  router.step(
    if left_address.ends_with(link) { web.with_query_param(link, "kept", "yes") } else { link }
  )

  // It puts a step off if the address has been changing fast, and would merge it with the next.
  navigation = navigation_api() else {
    while present_place() == left and window.location.href.ends_with(left_address) {
      await sleep(20ms)
    }

    return if present_place() == left { left } else { none }
  }

  while present_place() == left {
    if (await navigation.next_currententrychange()).navigation_type == :traverse { return none }
  }

  present_place()
}
