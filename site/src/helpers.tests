import ./genes { Genes }

// A plain black female, apart from the genes that are named.
pub fn genes_like(formula: Str) -> Genes {
  Genes.parse(formula) else panic("a test has mistyped its genes")
}
