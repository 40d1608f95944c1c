// The people and the terms that the scenes share.
import calls { Edit, ExportCall, Seen }
import server/scenarios { TestClient }
import ../share/scoring { Scorecard, blank_card }
import ../share/terms { Agenda, Choice, Term }
import ./people { invited }
import ./agendas
import ./points
import ./offers

// Ada is an agent, Fay is the family, and Nia is the nanny.
pub data Cast { ada: TestClient, fay: TestClient, nia: TestClient, fay_id: Text, nia_id: Text }

pub fn cast() -> Cast {
  ((ada, _), (fay, fay_id), (nia, nia_id)) =
    (invited("Ada", :agent), invited("Fay"), invited("Nia"))
  Cast { ada, fay, nia, fay_id, nia_id }
}

// Ada opens a negotiation on the sample agenda. This returns its id.
pub fn Cast.open(self) -> Text {
  @ada.send(Server.agendas.open(@fay_id, @nia_id, sample_agenda()))
}

pub fn sample_agenda() -> Agenda {
  Agenda {
    title: "Care for Leo",
    terms: [
      term(1, "Pay", ["$24", "$26", "$28"]),
      term(2, "Finish", ["5 pm", "6 pm"]),
      term(3, "Vacation", ["10 days", "15 days", "20 days"]),
    ],
  }
}

pub fn term(id: Int, name: Str, texts: [Str]) -> Term {
  var choices = List<Choice>()
  for i, text in texts { choices.push(Choice { id: id * 10 + i, text }) }
  Term { id, name, choices }
}

// Fay cares most about a late finish, and Nia about pay and vacation.
pub const fays_points: Scorecard = [[45, 30, 5], [0, 70], [20, 12, 0]]
pub const nias_points: Scorecard = [[0, 40, 65], [25, 3], [0, 33, 50]]

// The call that gives someone's first points.
pub fn scoring(id: Str, card: Scorecard) -> ExportCall<Scorecard> {
  terms = sample_agenda().terms
  Server.points.save(id, Seen.of(terms), Edit.of(blank_card(terms), card))
}

// Opens a negotiation in which both sides have given their points, and returns its id.
pub fn Cast.open_and_score(self) -> Text {
  id = @open()
  _ = @fay.send(scoring(id, fays_points))
  _ = @nia.send(scoring(id, nias_points))
  id
}

// The call that sends an offer, from a screen that shows `seen` offers.
pub fn offering(id: Str, seen: Int, picks: List<Int>, message: Str = "") -> ExportCall<()> {
  Server.offers.send(id, Seen.of(seen), picks, message)
}

pub fn ending(id: Str, seen: Int) -> ExportCall<()> { Server.offers.end(id, Seen.of(seen), "") }

// Returns what the person is told, or "" if the call goes through.
pub fn refusal<T: Owned>(client: TestClient, call: ExportCall<T>) -> Text {
  _ = client.send(call) catch e { return e.message }
  ""
}
