// The colors that can be painted, and the words for what becomes of a marking.
import ./coat { Color, coat_of }
import ./genes { Dose, Genes }
import ./marking { coat_has }
import ./patches { Patch }
import ./verdict { Absence }
import ./wording { dark_name, listed }

// A color in the shade that these genes give it, or would if the coat had it.
pub fn shade(genes: Genes, patch: Patch) -> Color {
  if patch == :white { return :white }
  orange: Dose = if patch == :ginger { :two } else { :zero }
  coat_of(Genes { ..genes, sex: :female, orange, all_white: :zero }).color
}

pub fn shade_name(genes: Genes, patch: Patch) -> Text {
  color = shade(genes, patch)
  color.dark.map(dark_name) else "{color.name}"
}

// The settings that would give the coat a color that it lacks.
pub fn needed_for(genes: Genes, patch: Patch) -> Text {
  is_male = genes.sex == :male
  var needs: List<Text> = if genes.all_white == :zero { [] } else { ["All white (ww)"] }
  if not coat_has(coat_of(genes.switched(:all_white, :zero)), patch) {
    needs.push(match patch {
      :white => "White patches (Ss or SS)"
      :ginger => if is_male { "Orange (OY)" } else { "Orange (Oo or OO)" }
      :dark => if is_male { "Orange (oY)" } else { "Orange (Oo or oo)" }
    })
  }

  listed(needs)
}

pub fn excuse(genes: Genes, absence: Absence) -> Text {
  match absence {
    :hidden if genes.all_white != :zero => "Hidden by All white ({genes.letters(:all_white)})."
    :hidden => "Hidden by White patches ({genes.letters(:white_patches)})."
    :set_aside(:lacks(patch)) =>
      "Set aside, since it would cover the last {shade_name(genes, patch)} in sight."
    :set_aside(:too_much_white) => "Set aside, since so much white needs White patches (SS)."
    :set_aside(:too_little_white) => "Set aside, since so much color needs White patches (Ss)."
    :until_turned_back(flaw) => "{excuse(genes, :set_aside(flaw))} Turning back restores it."
  }
}
