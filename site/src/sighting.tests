import ./genes { Gene }
import ./wording { describe }

fn titles(sighting: Sighting) -> List<Text> {
  sighting.recipes().map(recipe => describe(recipe.coat).title)
}

fn every_setting() -> List<Genes> {
  var settings = Sex.all.map(sex => Genes { sex })
  for gene in Gene.all {
    settings =
      settings.flat_map(genes => genes.sex.doses(gene).map(dose => genes.switched(gene, dose)))
  }

  settings
}

test "each recipe counts the settings that a search through all of them finds" {
  var counts = Map<Coat, Int>()
  for genes in every_setting() { counts.get_or_insert(coat_of(genes), 0) += 1 }
  expect counts.values().sum() == 5 * 6561
  expect Sighting {}.recipes().size == counts.size
  expect Map.of(Sighting {}.recipes(), recipe => (recipe.coat, recipe.setting_count())) == counts
}

test "each answer narrows the coats" {
  gray = Sighting { color: :blue, white: :little, length: :longhair }
  expect titles(gray) == [
    "Blue and white longhair",
    "Blue mackerel tabby and white longhair",
    "Blue classic tabby and white longhair",
    "Blue spotted tabby and white longhair",
  ]
  expect titles(Sighting { ..gray, striping: :nowhere }) == ["Blue and white longhair"]
  expect titles(Sighting { ..gray, pattern: :spotted }) == ["Blue spotted tabby and white longhair"]
}

test "every coat that's offered for a pattern is described in the answer's words" {
  pattern = each(Pattern.all)
  details = Sighting { pattern }.recipes().map(recipe => describe(recipe.coat).detail)
  expect details.size == 84 and details.all(detail => detail.contains(pattern.label.lower_ascii()))
}

test "there's an explanation just when nothing fits" (sighting: Sighting) {
  expect sighting.recipes().is_empty() == (sighting.snag() is not none)
}

test "an impossible cat gets the reason that applies to it" {
  expect Sighting { color: :blue_and_cream, sex: :male }.snag() == :male_patchwork
  expect Sighting { striping: :in_orange, sex: :male }.snag() == :male_patchwork
  expect Sighting { color: :cream, striping: :nowhere }.snag() == :plain_orange
  expect Sighting { color: :white, white: :much }.snag() == :marked_white
  expect Sighting { color: :orange, striping: :in_orange }.snag() == :no_patchwork
  expect Sighting { pattern: :classic, striping: :nowhere }.snag() == :unseen_pattern
}

test "no two coats have the same title" {
  expect Set.of(titles(Sighting {})).size == Sighting {}.recipes().size
}
