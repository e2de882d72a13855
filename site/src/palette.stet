// The words for the colors that can be painted.
import ./coat { coat_of }
import ./genes { Genes }
import ./patches { Patch }
import ./wording { dark_name }

// A color in the shade that these genes give it, or would if the coat had it.
pub fn shade_name(genes: Genes, patch: Patch) -> Text {
  both = coat_of(Genes { ..genes, sex: :female, orange: :one, all_white: :zero }).color
  match (patch, both.dark, both.ginger) {
    (:white, _, _) => "white"
    (:dark, some(dark), _) => dark_name(dark)
    (:ginger, _, some(ginger)) => "{ginger.name}"
    else => panic("a tortoiseshell has both colors")
  }
}
