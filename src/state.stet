// What the server saves, and the rules that it follows. Rows are held in memory, and each change is
// synced to a log on disk before the reply is sent.
import server/members
import server/private_rows { Private }
import server/saved_state
import server/store
import ../share/scoring { Scorecard }
import ../share/sides { Side }
import ./negotiation { Negotiation }
import ./roles { Role }

// A form shows the message that follows each `where`.
pub type UserName = Text
  where not it.is_blank() and it.char_count() <= 100, "Enter a name of up to 100 characters."

pub data NegotiationIndexes { participant: store.Index<Text> }

pub NegotiationIndexes is store.Indexes<Text, Negotiation> {
  fn add_keys(edit self, _id: Text, saved: Negotiation) {
    @participant.add(saved.people.agent.id)
    @participant.add(saved.people.family.id)
    @participant.add(saved.people.nanny.id)
  }
}

pub type State {
  // By user id. Show these to others, and not email addresses.
  pub names: store.Table<Text, UserName> = store.Table(),
  pub negotiations: store.Table<Text, Negotiation, store.InMemory, NegotiationIndexes> =
    store.Table(),

  // By the negotiation's id and the user's.
  pub scorecards: store.Table<(Text, Text), Private<Scorecard>> = store.Table(),
}

pub State is store.Tables

pub fn State.has_scored(self, id: Str, saved: Negotiation, side: Side) -> Bool {
  @scorecards.has((id, saved.people.on(side).id))
}

pub fn State.scored_sides(self, id: Str, saved: Negotiation) -> List<Side> {
  var sides = List<Side>()
  if @has_scored(id, saved, :family) { sides.push(:family) }
  if @has_scored(id, saved, :nanny) { sides.push(:nanny) }
  sides
}

pub const database = saved_state.Database<State>.new()

// Users sign in with an email address that they've shown is theirs. Their session is in a cookie.
pub const store_options: saved_state.Options = saved_state.Options {
  members: members.Options {
    token_transport: :cookie,
    names: :confirmed_emails,
    top_role: Role.admin.rank(),  // So that an admin who leaves can be removed by another.
  },
}

pub State is saved_state.Stored {
  keeps_members = true
  keeps_jobs = true
  staff_role = Role.agent.rank()  // The lowest rank for an export that takes `Staff`.

  // This runs after every change, whichever mutation, job or sign-up made it. If a rule is broken,
  // nothing is saved. Each `proved require` has the prover show that no change can break its rule.
  fn rules(before: State, after: State, edit tx: saved_state.Tx) {
    State { names, negotiations, scorecards } = after
    is_staff = tx.role >= Role.agent.rank()

    only_own_name = names.all_changes(before.names, (member_id, _, _) => member_id == tx.user_id)
    tx.guard_rule("only staff can set someone else's name", only_own_name or is_staff)

    opened_by_agent = negotiations.all_changes(before.negotiations, (_, was, now) => {
      was is not none or (is_staff and now?.people.agent.id == tx.user_id)
    })

    kept_opening = tx.keeps_rule("only an agent opens a negotiation, as its agent", opened_by_agent)
    proved require kept_opening

    same_people = negotiations.all_changes(before.negotiations, (_, was, now) => {
      was is none or now?.people == was?.people
    })

    kept_people = tx.keeps_rule("a negotiation is never removed, or given to others", same_people)
    proved require kept_people

    terms_by_agent = negotiations.all_changes(before.negotiations, (_, was, now) => {
      earlier = was else return true
      now?.agenda == earlier.agenda or (is_staff and earlier.people.side_of(tx.user_id) is none)
    })

    kept_terms = tx.keeps_rule("only the agency changes the terms", terms_by_agent)
    proved require kept_terms

    unscored = negotiations.all_changes(before.negotiations, (id, was, now) => {
      earlier = was else return true
      now?.agenda == earlier.agenda
        or not (after.has_scored(id, earlier, :family) or after.has_scored(id, earlier, :nanny))
    })

    kept_scored = tx.keeps_rule("the terms don't change once someone has scored them", unscored)
    proved require kept_scored

    own_points = scorecards.all_changes(before.scorecards, ((id, owner), _, now) => {
      saved = before.negotiations.get(id) else return false
      owner == tx.user_id and now?.owner == owner and saved.people.side_of(owner) is not none
    })

    kept_points = tx.keeps_rule("only a side gives points, and only its own", own_points)
    proved require kept_points
  }
}
