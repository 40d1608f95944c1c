// What's being negotiated: a few terms, such as pay, each with a few choices. A form shows the
// message that follows each `where`.

pub const min_terms = 2
pub const max_terms = 8
pub const min_choices = 2
pub const max_choices = 6

pub type Title = Text
  where not it.is_blank() and it.char_count() <= 100, "Enter a title of up to 100 characters."

pub type TermName = Text
  where not it.is_blank() and it.char_count() <= 40, "Name the term, in up to 40 characters."

pub type ChoiceText = Text
  where not it.is_blank() and it.char_count() <= 60, "Enter a choice of up to 60 characters."

// The ids only let a form tell its rows apart. Points and offers go by position.
pub data Choice { key id: Int, text: ChoiceText }

pub data Term { key id: Int, name: TermName, choices: List<Choice> }
  where min_choices <= choices.size <= max_choices, "Give each term 2 to 6 choices."

// What the agent writes.
pub data Agenda { title: Title, terms: List<Term> }
  where min_terms <= terms.size <= max_terms, "A negotiation needs 2 to 8 terms."

// "TERM: CHOICE", as plain text. site/src/choice_label.stet has it for drawing on the page.
pub fn choice_label(term_name: Str, choice_text: Str) -> Text { "{term_name}: {choice_text}" }
