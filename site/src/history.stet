// Keeps the studio and the browser's history in step, since the address is the only place where the
// work is kept. Each kept cat has her own place in the history, so none is written over another.
//
// Each kind of browser has a view here that draws nothing. Both do the same two jobs:
// `follow_studio` writes each change into the address, and `follow_browser` brings up the right cat
// after Back or Forward. If one of those comes while changes are waiting, it has the last word.
import browser
import router
import web
import ./album { Draft }
import ./link { Reading, link_to, read_link }
import ./portrait { Portrait }
import ./studio

pub view BrowserHistory() {
  var navigation = navigation_api()

  if @navigation is some(navigation) {
    <RecentHistory navigation={navigation}/>
  } else {
    <OlderHistory/>
  }
}

// An older browser has none, and reading it then fails.
fn navigation_api() -> Navigation? {
  (window.navigation) catch _ { return none }
}

pub fn read_address() -> Reading { read_link(field => router.query(field)) }

// Asks for a new place after this one. The router puts that off if the address has been changing
// fast, and would merge it with the next change, so the caller has to wait until it's there.
fn ask_for_place(link: Href) {
  // The router takes no step to the address that it's at, and a field that's unknown is ignored.
  router.step(
    if router.url.ends_with(link) { web.with_query_param(link, "kept", "yes") } else { link }
  )
}

// Two places can have the same address, so they go by the browser's key for each.
type Place = Text

// With the Navigation API, undoing a keep goes Back, and Back and Forward keep the Undo steps.
view RecentHistory(navigation: Navigation) {
  // The place that the address is written at, and which of the album's cats it's for.
  var place = present_place(navigation)
  var keeps = 0

  // The number of the draft that each place was left with.
  var left_at = Map<Place, Int>()

  task follow_studio {
    restart on studio.album.draft

    write_address(studio.album.draft)
  }

  action write_address(draft: Draft) {
    queue if running

    link = link_to(draft.portrait, draft.name)
    while present_place(navigation) == @place {
      if draft.keeps < @keeps {
        @place = await go_back(navigation) else return
        @keeps -= 1
      } else if draft.keeps > @keeps {
        @place = await add_place(navigation, link) else return
        @keeps += 1
      } else {
        router.replace(link)
        @left_at[@place] = draft.number
        return
      }
    }
  }

  task follow_browser {
    run while not write_address.running

    // The router hears of a move first, and would scroll the page if it were left to finish. But it
    // tells of none between two places that have the same address.
    restart on router.url

    loop {
      while present_place(navigation) == @place { await Window.wait_for(["popstate"]) }
      @place = present_place(navigation)
      Reading { portrait, name, .. } = read_address()
      bring_up(@place, portrait, name)
      @keeps = studio.album.draft.keeps
    }
  }

  // Brings up the draft that was left at a place. If that isn't among the Undo steps, as after a
  // reload, they start again from the cat in the place's address.
  fn bring_up(reached: Place, portrait: Portrait, name: Str) {
    claim (old @left_at).get(reached) == studio.album.draft.number
      or (studio.album.draft.portrait == portrait
        and studio.album.draft.name == name
        and not studio.album.history.can_undo()
        and not studio.album.history.can_redo())

    if @left_at.get(reached) is some(number) and studio.return_to(number) { return }
    studio.start_again(portrait, name)

    // The new album numbers its drafts afresh, so the old numbers would name the wrong ones.
    @left_at.clear()
    @left_at[reached] = studio.album.draft.number
  }
}

fn present_place(navigation: Navigation) -> Place {
  navigation.current_entry?.key else panic("a page that's open is in the history")
}

// Goes to the place of the cat before this one, and gives that. If the browser has forgotten hers,
// this one has to do. It gives none if the person goes elsewhere first.
fn go_back(navigation: Navigation) -> Place? {
  if not navigation.can_go_back { return present_place(navigation) }
  entry = await navigation.back().committed() catch _ { return none }

  // The router hears of the move just after this, and would drop a change that came before.
  await sleep(0ms)
  entry.key
}

// Adds a place after this one, and gives that, or none if the person goes elsewhere first.
fn add_place(navigation: Navigation, link: Href) -> Place? {
  left = present_place(navigation)
  ask_for_place(link)
  while present_place(navigation) == left {
    if (await navigation.next_currententrychange()).navigation_type == :traverse { return none }
  }

  present_place(navigation)
}

// An older browser can't tell one place from another. Its only way back is `history.back`, which
// could add itself to a press of Back that's under way, and so leave the studio. So every change of
// cat adds a place, even an Undo, and Back and Forward start the Undo steps again.
view OlderHistory() {
  // Which of the album's cats the present place is for.
  var keeps = 0

  // Whether Back or Forward has come to a place whose cat isn't on show yet.
  var has_moved = false

  task follow_studio {
    restart on studio.album.draft

    write_address(studio.album.draft)
  }

  action write_address(draft: Draft) {
    queue if running

    link = link_to(draft.portrait, draft.name)
    while not @has_moved {
      if draft.keeps == @keeps {
        router.replace(link)
        return
      }

      // Nothing tells of the new place, so this watches for the address to change.
      left = copy router.url
      ask_for_place(link)
      while not @has_moved and window.location.href.ends_with(left) { await sleep(20ms) }
      @keeps += if draft.keeps < @keeps { -1 } else { 1 }
    }
  }

  task listen_for_moves {
    window.on_popstate(_ => @has_moved = true)

    // The browser may have kept the studio as it was while another page was open.
    window.on_pageshow(event => if event.persisted { @has_moved = true })
    await until false
  }

  task follow_browser {
    run while @has_moved and not write_address.running

    Reading { portrait, name, .. } = read_address()
    studio.start_again(portrait, name)
    @keeps = studio.album.draft.keeps
    @has_moved = false
  }
}
