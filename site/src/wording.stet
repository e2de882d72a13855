// How a coat is put into words.
import ./coat { Coat, Dark }

pub data Description { title: Text, detail: Text }

pub fn describe(coat: Coat) -> Description {
  Description { title: capitalized("{color_name(coat)} {coat.length.name}"), detail: detail(coat) }
}

// This keeps close to breeders' names, but gives every coat one of its own.
fn color_name(coat: Coat) -> Text {
  if coat.is_tortoiseshell() { return tortoiseshell_name(coat) }
  match coat.white {
    :no_patches if coat.pattern is none => "solid {coat.color.name}"
    :no_patches => one_color_name(coat)
    :little => "{one_color_name(coat)} and white"
    :much => "white and {one_color_name(coat)}"
  }
}

fn one_color_name(coat: Coat) -> Text {
  pattern = coat.pattern else return coat.color.name

  // A black tabby looks brown between its stripes, and is named for that.
  "{if coat.color == :black { "brown" } else { coat.color.name }} {pattern.name} tabby"
}

fn tortoiseshell_name(coat: Coat) -> Text {
  shade = match coat.color {
    :blue_and_cream => "dilute "
    :chocolate_and_orange => "chocolate "
    :lilac_and_cream => "lilac "
    else => ""
  }

  extent = if coat.white == :much { "mostly white " } else { "" }
  kind = if coat.white == :no_patches { "tortoiseshell" } else { "calico" }
  match coat.pattern {
    some(pattern) if coat.striping == :all_over => "{extent}{shade}{kind} {pattern.name} tabby"
    some(:classic) => "{extent}swirled {shade}{kind}"
    some(:spotted) => "{extent}spotted {shade}{kind}"
    else => "{extent}{shade}{kind}"
  }
}

fn detail(coat: Coat) -> Text {
  white = match coat.white {
    :no_patches => ""
    :little => " White covers less than half, usually starting at the paws and chest."
    :much =>
      " White covers more than half, and usually leaves color mainly on the head, back and tail."
  }

  "{coat.length.label} fur, {coloring(coat)}.{white}"
}

fn coloring(coat: Coat) -> Text {
  shade = coat.color.dark.map(dark_name)
  marks = coat.pattern?.marks else return "{shade else "white all over"}, with no stripes"
  match (shade, coat.color.ginger?.name) {
    (some(dark), some(ginger)) => {
      place = if coat.striping == :all_over { "in both" } else { "only in the {ginger}" }
      "in patches of {dark} and {ginger}, with {marks} {place}"
    }
    (some(dark), none) => "with {marks} of {dark} on a paler ground"
    (none, some(ginger)) => "with {marks} of {ginger} on a paler ground"
    (none, none) => "white all over"
  }
}

pub fn dark_name(dark: Dark) -> Text {
  if dark == :blue { "blue-gray" } else { "{dark.name}" }
}

pub fn capitalized(words: Str) -> Text { "{words[..1].upper_ascii()}{words[1..]}" }

pub fn listed(items: [Text]) -> Text {
  if items.size < 2 { return items.join("") }
  "{items[..items.size - 1].join(", ")} and {items[items.size - 1]}"
}
