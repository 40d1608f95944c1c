// What the server saves, and the rules that it follows. Rows are held in memory, and each change is
// synced to a log on disk before the reply is sent.
import server/members
import server/private_rows { Private }
import server/saved_state
import server/store
import ../share/bargaining { Obstacle }
import ../share/ruling_out { RuledOut }
import ../share/scoring { Scorecard }
import ../share/sides { Side }
import ./negotiation { Negotiation }
import ./rules
import ./roles { Role }

// A form shows the message that follows each `where`.
pub type UserName = Text
  where not it.is_blank() and it.char_count() <= 100, "Enter a name of up to 100 characters."

pub data NegotiationIndexes { participant: store.Index<Text> }

pub NegotiationIndexes is store.Indexes<Text, Negotiation> {
  fn add_keys(edit self, _id: Text, saved: Negotiation) {
    @participant.add(saved.people.agent.id)
    @participant.add(saved.people.family.id)
    @participant.add(saved.people.nanny.id)
  }
}

pub type Negotiations = store.Table<Text, Negotiation, store.InMemory, NegotiationIndexes>

pub type State {
  // By user id. Show these to others, and not email addresses. Every account has one, so a side who
  // has none is one whose invitation was withdrawn.
  pub names: store.Table<Text, UserName> = store.Table(),
  pub negotiations: Negotiations = store.Table(),  // by id

  // By the negotiation's id and the user's.
  pub scorecards: store.Table<(Text, Text), Private<Scorecard>> = store.Table(),

  // By the same key. Saving points always saves a row here, so that having one gives nothing away.
  // Points from before choices could be ruled out have none.
  pub ruled_out: store.Table<(Text, Text), Private<RuledOut>> = store.Table(),

  // The ids of the disabled accounts. A query that reads the State can't read the accounts too, so
  // src/people.stet keeps this copy for showing a hold. Refusals go by the accounts themselves.
  pub disabled: store.Table<Text, (), store.Unsaved> = store.Table(),
}

pub State is store.Tables

// The sides that have given their points.
pub fn State.scored_sides(self, id: Str, saved: Negotiation) -> List<Side> {
  // The rules and the code both call this, so only these claims would notice a mistake in it.
  spec has_family = @scorecards.has((id, saved.people.family.id))
  spec has_nanny = @scorecards.has((id, saved.people.nanny.id))
  claim result.is_empty() == (not has_family and not has_nanny)
  claim (result.size == 2) == (has_family and has_nanny)

  var sides = List<Side>()
  if @scorecards.has((id, saved.people.family.id)) { sides.push(:family) }
  if @scorecards.has((id, saved.people.nanny.id)) { sides.push(:nanny) }
  sides
}

// A withdrawal is for good, so it's given in place of a hold.
pub fn State.obstacle(self, saved: Negotiation) -> Obstacle? {
  if saved.outcome is not none { return none }
  withdrawn = Side.all.filter(side => not @names.has(saved.people.on(side).id))
  if not withdrawn.is_empty() { return :withdrawn(withdrawn) }
  disabled = Side.all.filter(side => @disabled.has(saved.people.on(side).id))
  if disabled.is_empty() { none } else { :disabled(disabled) }
}

// Whether all that has changed is this one negotiation's row, which is now `saved`.
pub spec fn only_replaces(before: State, after: State, id: Str, saved: Negotiation) -> Bool {
  after.negotiations.row(id) == saved
    and identical(after, State { ..before, negotiations: after.negotiations })
    and every other: Text {
      other == id or after.negotiations.row(other) == before.negotiations.row(other)
    }
}

pub const database = saved_state.Database<State>.new()

// Users sign in with an email address that they've shown is theirs. Their session is in a cookie.
pub const store_options: saved_state.Options = saved_state.Options {
  members: members.Options {
    token_transport: :cookie,
    names: :confirmed_emails,
    top_role: Role.admin.rank(),  // So that an admin who leaves can be removed by another.
  },
}

pub State is saved_state.Stored {
  keeps_members = true
  keeps_jobs = true
  staff_role = Role.agent.rank()  // The lowest rank for an export that takes `Staff`.

  // This runs after every change, whichever mutation, job or sign-up made it. If a rule is broken,
  // nothing is saved. Each `proved require` has the prover show that no change can break its rule.
  // The rules are only named here, and each is written out in src/rules.stet.
  fn rules(before: State, after: State, edit tx: saved_state.Tx) {
    // A new table won't compile until it's listed here, which is the time to give it a rule.
    State { names: _, negotiations: _, scorecards: _, ruled_out: _, disabled: _ } = after
    user = rules.Caller { id: tx.user_id, rank: tx.role }

    tx.guard_rule(
      "only staff can set someone else's name",
      rules.names_are_own_or_by_staff(before, after, user),
    )

    kept_names = tx.keeps_rule(
      "a name that's corrected is corrected in each of that person's open negotiations",
      rules.corrected_names_reach_negotiations(before, after),
    )
    proved require kept_names

    kept_points = tx.keeps_rule(
      "only a side gives points, only its own, and only before the first offer",
      rules.points_are_own_and_in_time(before, after, user),
    )
    proved require kept_points

    kept_complete_points =
      tx.keeps_rule("points are given to every choice", rules.points_are_complete(before, after))
    proved require kept_complete_points

    kept_ruling_out = tx.keeps_rule(
      "a side only rules out its own choices, and after an offer only reopens what it commits to",
      rules.ruling_out_is_own_and_in_time(before, after, user),
    )
    proved require kept_ruling_out

    kept_commitments = tx.keeps_rule(
      "nobody sends or accepts an offer with a choice that they still have ruled out",
      rules.commitments_are_open(before, after),
    )
    proved require kept_commitments

    // So no agreement has a choice that either side still has ruled out. The `if` leaves out the
    // tests that break a rule on purpose. package.stet stops the program from skipping a proof.
    if not tx.skips_proof {
      proved require if rules.honors_ruled_out(before) { rules.honors_ruled_out(after) }
    }

    kept_withdrawals = tx.keeps_rule(
      "nobody gives points once a side's invitation has been withdrawn",
      rules.points_stop_at_a_withdrawal(before, after),
    )
    proved require kept_withdrawals

    kept_negotiations = tx.keeps_rule(
      "a negotiation only changes as src/rules.stet allows",
      rules.negotiations_change_as_allowed(before, after, user),
    )
    proved require kept_negotiations

    kept_holds = tx.keeps_rule(
      "no offer is sent or accepted while either side is disabled",
      rules.holds_are_respected(before, after, tx.members),
    )
    proved require kept_holds

    kept_suggestions = tx.keeps_rule(
      "an offer is only marked as suggested if it changes one or two terms and raises both scores",
      rules.marked_offers_are_trades(before, after),
    )
    proved require kept_suggestions

    kept_open_suggestions = tx.keeps_rule(
      "an offer is only marked as suggested if neither side had ruled out any of its choices",
      rules.marked_offers_are_open(before, after),
    )
    proved require kept_open_suggestions
  }
}
