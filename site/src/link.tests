import random
import web
import ./helpers { dab, fill, marked, scribbles }
import ./marking { max_markings }

fn fields_of(link: Str) -> Map<Text, Text> { Map.of(web.query_pairs(link), pair => pair) }

fn opened(link: Str) -> (Portrait, List<Field>) {
  fields = fields_of(link)
  Reading { portrait, damaged, .. } = read_link(field => fields.get(field))
  (portrait, damaged)
}

fn scribbled(count: Int) -> Portrait {
  var rng = random.new(1)
  Portrait {
    cat: marked("Oo Ss", scribbles(edit rng, count)),
    backdrop: :midnight,
    pose: :sleeping,
  }
}

test "any portrait's link reads back as the same portrait and name, with nothing filled in" (
  portrait: Portrait,
  name: Text,
) {
  link = "{link_to(portrait, name)}"
  expect opened(link) == (portrait, []) and fields_of(link).get("name") == name
}

test "a name is escaped as it is in any other address" (drawn: Text) {
  name = each(drawn, List.filled_by(128, i => "{Char(u8(i))}").join(""), "é三 🐈")
  ending: Href = "?name={name}"
  expect "{link_to(Portrait {}, name)}".ends_with("&{"{ending}"[1..]}")
}

fn has_whole_genes(written: Str) -> Bool { not opened("?genes={written}").1.has(:genes) }

test has_whole_genes {
  "oY-bb-dd-Aa-mcmc-Spsp-Ss-ww-ll"    => true
  "ll-ww-Ss-Spsp-mcmc-Aa-dd-bb-oY"    => true
  "oY-bb-dd-Aa-mcmc-Spsp-Ss-ww"       => false
  "oY-bb-dd-Aa-mcmc-Spsp-Ss-ww-ww"    => false
  "oY-bb-dd-Aa-mcmc-Spsp-Ss-ww-ll-LL" => false
  ""                                  => false
}

test "a link holds 60 markings in under 2,000 characters" {
  portrait = scribbled(max_markings)
  link = "{link_to(portrait, "")}"
  expect link.size < 1200 and opened(link) == (portrait, [])
}

test "wherever a marked cat's link is cut, it opens with no markings, and they're named" {
  link = "{link_to(scribbled(3), "Miso")}"
  for size in "?marked".size..link.size {
    (portrait, named) = opened(link[..size])
    expect portrait.cat.markings == [] and named.has(:markings)
    if link[..size].contains("&name") { expect (portrait, named) == (scribbled(0), [:markings]) }
  }
}

test "whichever character of the markings is changed or dropped, they open as none" {
  (rest, written) = "{link_to(scribbled(3), "")}".cut_text("&markings=")
  whole = written else ""
  expect whole.size > 50
  for i in 0..whole.size {
    for other in ["", "0", "1", "-", "_", "x", "é"].filter(other => other != whole[i..i + 1]) {
      expect opened("{rest}&markings={whole[..i]}{other}{whole[i + 1..]}")
        == (scribbled(0), [:markings])
    }
  }
}

test "a good checksum doesn't let in a 61st marking, or one that makes no sense" {
  one = "9010840510840510"
  digits = each(
    List.filled(61, one).join("-"),
    "",
    "{one}-",
    "{one}0",
    "9310{one[4..]}",
    "9014{one[4..]}",
    "é{one[2..]}",
  )
  expect parse_markings("{digits}_{crc32(0, digits).hex(8)}") is none
}

test "a bookmark's markings keep their meaning" {
  streak = Marking {
    ..dab(:head, :dark, :small, 290, 620),
    drawn_in: :sleeping,
    to: Pin { x: 5, y: 999 },
  }

  expect parse_markings("9010840510840510-0201290620005999-3120000000000000_e1fb9547")
    == some([dab(:tail, :white, :large, 840, 510), streak, fill(:chest, :ginger)])
  expect Part.all.map(part => part.name).join(" ")
    == "head left_ear right_ear chest left_leg right_leg flank haunch hind_paw tail"
}

test "a marking that was drawn on a turned cat says so in its pose's digit" {
  turned = Marking { ..dab(:left_ear, :white, :small, 280, 165), drawn_facing: :right }
  expect [turned, Marking { ..turned, drawn_in: :sleeping }].map(written_marking)
    == ["1002280165280165", "1003280165280165"]
}

const black_sleeper = "?genes=oo-BB-DD-aa-McMc-spsp-ss-ww-LL&seed=7&pose=sleeping&eyes=green&backdrop=teal&frame=gilt&name="

test "a link from before cats could turn opens unturned, and is still what an unturned cat gets" {
  portrait = Portrait { cat: marked("", []), pose: :sleeping }
  expect opened(black_sleeper) == (portrait, []) and "{link_to(portrait, "")}" == black_sleeper
  expect "{link_to(scribbled(3), "")}".starts_with("?marked=yes&genes=")
}

test "a garbled direction opens unturned, and is named alone" {
  unturned = scribbled(each(0, 3))
  link = "{link_to(Portrait { ..unturned, facing: :right }, "Soot")}"
  garbled = link.replace("direction=right", "direction={each("", "righ", "rightx", "Right", "1")}")
  expect opened(garbled) == (unturned, [:direction])
}

test "wherever a turned cat's link is cut, it opens turned, or the direction is named" {
  link = "{link_to(Portrait { ..scribbled(each(0, 3)), facing: :right }, "Soot")}"
  (before, _) = link.cut_text("direction")
  expect before is "?" | "?marked=yes&"
  for size in before.size + "direction".size..=link.size {
    (portrait, named) = opened(link[..size])
    expect (portrait.facing == :right) != named.has(:direction)
  }
}
