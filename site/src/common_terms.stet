// Terms that come up in most nanny contracts, so that an agent seldom types one from scratch.
import ../../share/terms { Choice, Term }

pub const common_terms: List<Term> = [
  term(1, "Hourly pay", ["$24", "$26", "$28", "$30"]),
  term(2, "Finishing time", ["5:00 pm", "5:30 pm", "6:00 pm", "6:30 pm"]),
  term(3, "Paid vacation", ["10 days", "15 days", "20 days"]),
  term(4, "Starting time", ["7:30 am", "8:00 am", "8:30 am"]),
  term(5, "Guaranteed hours", ["30 a week", "35 a week", "40 a week"]),
  term(6, "Paid sick days", ["3 days", "5 days", "8 days"]),
  term(7, "Housework", ["None", "Children's meals and laundry", "Light housekeeping"]),
  term(8, "Evening babysitting", ["None", "Twice a month", "Once a week"]),
  term(9, "Health stipend", ["None", "$150 a month", "$300 a month"]),
  term(10, "Notice period", ["2 weeks", "4 weeks", "6 weeks"]),
]

// A new negotiation starts with these.
pub const usual_terms: List<Term> = common_terms[..3].list()

fn term(id: Int, name: Str, texts: [Str]) -> Term {
  var choices = List<Choice>()
  for i, text in texts { choices.push(Choice { id: id * 10 + i, text }) }
  Term { id, name, choices }
}

// A form mustn't give a row the id of one that it has removed.
pub fn new_id() -> Int { Random.below(1 << 50) }

pub fn with_new_ids(original: Term) -> Term {
  choices = original.choices.map(choice => Choice { id: new_id(), text: choice.text })
  Term { id: new_id(), name: original.name, choices }
}
