// The people, the terms and the calls that the scenes share. screens.tests has their page helpers.
import calls { Edit, ExportCall, Seen }
import server/scenarios { Checkpoint, TestClient, wait }
import ../share/ruling_out { Position, Sheet, sheet_of }
import ../share/scoring { Scorecard, blank_card }
import ../share/terms { Agenda, Choice, Term }
import ./account { address_of }
import ./agendas
import ./negotiations { Detail }
import ./offers
import ./people { id_of, invited }
import ./points

// Ada is an agent, Fay is the family, and Nia is the nanny.
pub data Cast { ada: TestClient, fay: TestClient, nia: TestClient, fay_id: Text, nia_id: Text }

pub fn cast() -> Cast {
  ((ada, _), (fay, fay_id), (nia, nia_id)) =
    (invited("Ada", :agent), invited("Fay"), invited("Nia"))
  Cast { ada, fay, nia, fay_id, nia_id }
}

// Staff invite someone who doesn't accept. This returns their id.
pub fn invitee(staff: TestClient, name: Str, mailbox: Str? = none) -> Text {
  staff.send(Server.people.invite(name, address_of(mailbox else name), :client))
  id_of(staff, mailbox else name)
}

// Ada opens a negotiation for Fay and Nia. This returns its id.
pub fn Cast.open(self, agenda: Agenda = sample_agenda()) -> Text {
  @ada.send(Server.agendas.open(@fay_id, @nia_id, agenda))
}

// Ada replaces one term, and the open screens catch up.
pub fn Cast.replace_term(self, id: Str, position: Int, new: Term) {
  was = detail(@ada, id).agenda
  var now = copy was
  now.terms[position] = new
  _ = @ada.send(Server.agendas.revise(id, Edit.of(was, now)))
  wait(5s)
}

// The call that starts another negotiation for Fay and Nia from an earlier one.
pub fn Cast.starting_from(
  self,
  earlier: Str,
  terms: List<Term> = sample_agenda().terms,
) -> ExportCall<Text> {
  Server.agendas.open(@fay_id, @nia_id, Agenda { title: "Leo again", terms }, some(Text(earlier)))
}

pub fn sample_agenda() -> Agenda {
  Agenda {
    title: "Care for Leo",
    terms: [
      term(1, "Pay", ["$24", "$26", "$28"]),
      term(2, "Finish", ["5 pm", "6 pm"]),
      term(3, "Vacation", ["10 days", "15 days", "20 days"]),
    ],
  }
}

pub fn term(id: Int, name: Str, texts: [Str]) -> Term {
  var choices = List<Choice>()
  for i, text in texts { choices.push(Choice { id: id * 10 + i, text }) }
  Term { id, name, choices }
}

// Fay cares most about a late finish, and Nia about pay and vacation.
pub const fays_points: Scorecard = [[45, 30, 5], [0, 70], [20, 12, 0]]
pub const nias_points: Scorecard = [[0, 40, 65], [25, 3], [0, 33, 50]]
pub const no_points: Scorecard = [[0, 0, 0], [0, 0], [0, 0, 0]]

pub const pay_24 = Position { term: 0, choice: 0 }
pub const pay_26 = Position { term: 0, choice: 1 }
pub const pay_28 = Position { term: 0, choice: 2 }
pub const five_pm = Position { term: 1, choice: 0 }
pub const six_pm = Position { term: 1, choice: 1 }
pub const ten_days = Position { term: 2, choice: 0 }

// The form with these points, after its boxes have been ticked for `ruled_out`.
pub fn sheet_with(take card: Scorecard, ruled_out: [Position] = []) -> Sheet {
  for it in ruled_out { card[it.term][it.choice] = 0 }
  sheet_of(card, ruled_out)
}

// The call that saves someone's points. `was` has any that they gave before, with nothing ruled
// out.
pub fn scoring(
  id: Str,
  card: Scorecard,
  ruled_out: [Position] = [],
  was: Scorecard? = none,
  terms: List<Term> = sample_agenda().terms,
) -> ExportCall<Sheet> {
  change = Edit.of(sheet_with(was else blank_card(terms)), sheet_with(card, ruled_out))
  Server.points.save(id, Seen.of(terms), change)
}

// Opens a negotiation in which both sides have given their points, and returns its id.
pub fn Cast.open_and_score(self, fay_cant: [Position] = [], nia_cant: [Position] = []) -> Text {
  id = @open()
  _ = @fay.send(scoring(id, fays_points, fay_cant))
  _ = @nia.send(scoring(id, nias_points, nia_cant))
  id
}

// The same, and then Nia's counteroffer takes Fay's score from 135 to 5.
pub fn Cast.open_and_counter(self) -> Text {
  id = @open_and_score()
  @fay.send(offering(id, 0, [0, 1, 0]))
  @nia.send(offering(id, 1, [2, 0, 2]))
  id
}

// The call that sends an offer, from a screen that shows `seen` offers.
pub fn offering(
  id: Str,
  seen: Int,
  picks: List<Int>,
  message: Str = "",
  after_all: List<Position> = [],
) -> ExportCall<()> {
  Server.offers.send(id, Seen.of(seen), picks, message, after_all)
}

pub fn ending(id: Str, seen: Int) -> ExportCall<()> { Server.offers.end(id, Seen.of(seen), "") }

// All that someone is sent of a negotiation.
pub fn detail(reader: TestClient, id: Str) -> Detail { reader.send(Server.negotiations.one(id)) }

// Returns what the person is told, or "" if the call goes through.
pub fn refusal<T: Owned>(client: TestClient, call: ExportCall<T>) -> Text {
  _ = client.send(call) catch e { return e.message }
  ""
}

// Waits for the mail to go out, and returns who got any.
pub fn mailed(since: Checkpoint) -> List<Text> {
  wait(10s)
  names: List<Text> = ["Ada", "Fay", "Nia", "Noor"]
  names.filter(name => not since.outgoing_calls("MAIL {address_of(name)}").is_empty())
}

// A privacy test's search copies requests that have worked, so this sends one of each, in other
// negotiations.
pub fn Cast.use_each_write(self) {
  id = @open()
  _ = @ada.send(Server.agendas.revise(id, Edit.of(sample_agenda(), sample_agenda())))
  _ = @fay.send(scoring(id, fays_points))
  _ = @nia.send(scoring(id, nias_points))
  @fay.send(offering(id, 0, [2, 0, 0]))
  @nia.send(offering(id, 1, [2, 1, 0]))
  @fay.send(Server.offers.accept(id, 2))
  @fay.send(ending(@open(), 0))
}
