// Steps and questions that the page's tests share.
import test_tabs { BrowserTab, css }
import ./rules/languages { LanguageId }
import ./rules/plurals { Form }

// A selector for one cell of the grid.
pub fn at(phrase: Str, language: LanguageId, form: Form = :other) -> Text {
  "[id='cell-{language}-{form.name}-{phrase}']"
}

pub fn text_in(tab: BrowserTab, cell: Str) -> Text { tab.texts(css("{cell} .wording")).join("") }

pub fn mark_in(tab: BrowserTab, cell: Str) -> Text { tab.texts(css("{cell} .mark")).join("") }
