import ./genes { Gene }
import ./helpers { genes_like }

test "each color is named in the coat's shade, even if the coat lacks it" {
  names = ["Oo", "oY dd", "OO bb", "bb dd Ww"].map(formula => {
    Patch.all.map(patch => shade_name(genes_like(formula), patch)).join(" ")
  })

  expect names == [
    "white orange black",
    "white cream blue-gray",
    "white orange chocolate",
    "white cream lilac",
  ]
}

test "the settings that are named for a missing color do give it, whichever is chosen" {
  formula = "{each("oo", "Oo", "OO", "oY", "OY")} {each("ss", "Ss")} {each("ww", "Ww")}"
  (genes, patch) = (genes_like(formula), each(Patch.all))
  if coat_has(coat_of(genes), patch) { return }
  var options = [genes].map(same => same)
  for need in needed_for(genes, patch).split_text(" and ") {
    (title, letters) = need.cut_text(" (")
    gene = Gene.all.first_where(gene => gene.title == title) else panic("no gene has that title")
    doses = genes.sex.doses(gene)
      .filter(dose => (letters else "").contains(gene.letters(dose, genes.sex)))
    options = options.flat_map(option => doses.map(dose => option.switched(gene, dose)))
  }

  expect not options.is_empty() and options.all(option => coat_has(coat_of(option), patch))
}
