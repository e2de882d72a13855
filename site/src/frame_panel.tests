import test_tabs { BrowserTab, TestFile, css, open_tab, wait }
import ./helpers { choose }

with test_tabs

fn saved(tab: BrowserTab) -> TestFile {
  count = tab.downloads().size
  tab.click("Save portrait")

  // The browser encodes the file in real time, which one long wait by the page's clock would skip.
  for _ in 0..5000 {
    if tab.downloads().size > count { break }
    wait(1ms)
  }

  expect tab.downloads().size == count + 1
  tab.downloads()[count]
}

test "a named portrait is saved as a PNG, in the frame that was chosen" {
  set_time_limit(120s)
  tab = open_tab("/")
  tab.click("Frame it")
  tab.type("Name", " Señor Miso/2 ")
  expect tab.texts(css(".nameplate")) == ["Señor Miso/2"]
  expect tab.texts(css(".caption > *"))
    == ["Señor Miso/2", "Calico shorthair", "Oo Bb Dd aa Mcmc spsp Ss ww Ll · seed 7"]
  gilt = saved(tab)
  expect gilt.name == "señor-miso2-portrait.png" and gilt.body[1..4] == "PNG".bytes
  expect gilt.body.be32(16) == 1512 and gilt.body.be32(20) == 1702
  choose(tab, "Frame", "Ebony")
  expect tab.color_at(css("#frame"), 100, 10).r < 90
  expect saved(tab).body.size != gilt.body.size
}

test "it's the relative on show who's saved" {
  set_time_limit(120s)
  tab = open_tab("/")
  own = saved(tab)
  expect own.name == "cat-portrait.png"
  tab.click("Siblings")
  tab.click(css(".relative", showing: "with Ww"))
  expect saved(tab).body.size != own.body.size
}

test "a relative is named after one's own cat" {
  tab = open_tab("/")
  tab.click("Frame it")
  tab.type("Name", "Miso")
  tab.click("Siblings")
  tab.click(css(".parents .relative:last-child"))
  expect tab.texts(css(".nameplate")) == ["Miso's father"]
}
