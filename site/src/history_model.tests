// Long runs of random presses, against plain models of the browser's history.
import random
import test_tabs { BrowserTab, css, open_tab }
import ./helpers { address_of, keep, marked, on_show, shown_title }
import ./pose { Pose }

with test_tabs

type Move = keep | turn | rename | undo | redo | back | forward | reload

// None of the moves changes a seed, so the first cat is the one with seed 7.
fn is_first_cat(tab: BrowserTab) -> Bool { tab.value("Seed") == "7" }

test "whatever is done after keeping a relative, Back finds my cat as I left her" {
  set_time_limit(300s)

  // Each run takes seconds in Chromium, so there are a few long ones.
  var rng = random.new(each(1..=5))
  moves = List.filled_by(24, _ => Move.all[rng.below(Move.all.size)])
  tab = open_tab("/?genes=WW&seed=7&name=Miso")
  var her_name: Text = "Miso", her_address = tab.address()

  // Forward can be pressed at least this many times.
  var ahead = 0
  keep(tab, "Father")
  for i, move in moves {
    match move {
      :keep => keep(tab, "Father")
      :turn => tab.click(css("[aria-label=Pose] [aria-pressed=false]"))
      :rename => {
        tab.click("Frame it")
        tab.type("Name", "Cat {i}")
        if is_first_cat(tab) { her_name = "Cat {i}" }
      }
      :undo => if tab.is_enabled("Undo") { tab.click("Undo") }
      :redo => if tab.is_enabled("Redo") { tab.click("Redo") }
      :back => if not is_first_cat(tab) {
        tab.back()
        ahead += 1
      }
      :forward => if ahead > 0 {
        tab.forward()
        ahead -= 1
      }
      :reload => tab.reload()
    }

    if move is :keep | :redo { ahead = 0 }
    expect is_first_cat(tab) == (on_show(tab).2 == her_name)
    if is_first_cat(tab) and move == :back { expect tab.address() == her_address }
    if is_first_cat(tab) { her_address = tab.address() }
  }

  tab.reload()
  for _ in 0..=moves.count(move => move == :keep) {
    if not is_first_cat(tab) { tab.back() }
  }

  expect is_first_cat(tab) and on_show(tab).2 == her_name and tab.address() == her_address
}

// A plain model of the Undo steps and the browser's history. It tells steps and cats apart by
// number, and never by their looks.
data Step { number: Int, cat: Int, is_long: Bool }

data Trail { steps: List<Step>, at: Int = 0, places: List<Step>, here: Int = 0 }

type Press = keep | switch | undo | redo | back | forward | reload

fn Trail.allows(self, press: Press) -> Bool {
  match press {
    :undo => @at > 0
    :redo => @at < @steps.size - 1
    :back => @here > 0
    :forward => @here < @places.size - 1
    else => true
  }
}

// `number` is one that no step or cat has yet.
fn Trail.follow(edit self, press: Press, number: Int) {
  left = copy @steps[@at]
  match press {
    :keep | :switch => {
      cat = if press == :keep { number } else { left.cat }
      @steps = @steps[..=@at] + [Step { number, cat, is_long: not left.is_long }]
      @at += 1
    }
    :undo => @at -= 1
    :redo => @at += 1
    :back | :forward => {
      @here += if press == :back { -1 } else { 1 }
      if not @steps.has(@places[@here]) { @steps = [@places[@here]] }
      @at = @steps.find(@places[@here]) else panic("it's there now")
    }
    :reload => {
      @steps = [left]
      @at = 0
    }
  }

  reached = copy @steps[@at]
  if reached.cat != left.cat and press == :undo { @here -= 1 }
  if reached.cat != left.cat and press is :keep | :redo {
    @places = @places[..=@here] + [reached]
    @here += 1
  }

  @places[@here] = reached
}

fn white_cat(is_long: Bool) -> Text {
  address_of(marked(if is_long { "WW ll" } else { "WW Ll" }, []))
}

// There are only two looks here, so most cats and steps have a double.
test "Back and Forward reach the very cat that was left there, with her own steps, among doubles" {
  set_time_limit(300s)
  var rng = random.new(each(1..=4))
  first = Step { number: 0, cat: 0, is_long: false }
  var trail = Trail { steps: [first], places: [first] }
  tab = open_tab("/?name=Elsewhere")
  tab.visit(white_cat(false))

  // Nothing scrolls in this window. Otherwise Back restores a scroll, and moves the next button.
  tab.resize(1280, 1000)
  for number in 1..=60 {
    presses = Press.all.filter(press => trail.allows(press) and (press != :reload or number > 45))
    press = presses[rng.below(presses.size)]
    is_long = trail.steps[trail.at].is_long
    match press {
      :keep => keep(tab, if is_long { "with Ll" } else { "with ll" })
      :switch => {
        tab.click("Genes")
        tab.click(if is_long { "Ll short" } else { "ll long" })
      }
      :undo => tab.click("Undo")
      :redo => tab.click("Redo")
      :back => tab.back()
      :forward => tab.forward()
      :reload => tab.reload()
    }

    trail.follow(press, number)
    reached = trail.steps[trail.at]
    expect tab.address() == white_cat(reached.is_long)
    expect shown_title(tab).ends_with("longhair") == reached.is_long
    expect tab.is_enabled("Undo") == trail.allows(:undo)
    expect tab.is_enabled("Redo") == trail.allows(:redo)
  }

  // No cat has been written over, and the page before the studio is where it was.
  tab.reload()
  for _ in trail.here + 1..trail.places.size { tab.forward() }
  for place in reverse trail.places {
    expect tab.address() == white_cat(place.is_long)
    tab.back()
  }

  expect on_show(tab).2 == "Elsewhere"
}
