import test_tabs { BrowserTab, css }
import ./genes { Genes }

// A plain black female, apart from the genes that are named.
pub fn genes_like(formula: Str) -> Genes {
  Genes.parse(formula) else panic("a test has mistyped its genes")
}

pub fn shown_title(tab: BrowserTab) -> Text { tab.texts(css(".placard h2")).join("") }

pub fn shown_formula(tab: BrowserTab) -> Text { tab.texts(css(".placard code")).join("") }

pub fn choose(tab: BrowserTab, question: Str, answer: Str) {
  tab.click(css("[aria-label='{question}'] label", text: answer))
}
