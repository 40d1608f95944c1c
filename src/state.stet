// What the server saves, and the rules that it follows. Rows are held in memory, and each change is
// synced to a log on disk before the reply is sent.
import server/members
import server/private_rows { Private }
import server/saved_state
import server/store
import ../share/bargaining { Obstacle }
import ../share/ruling_out { RuledOut, avoids }
import ../share/scoring { Scorecard, covers }
import ../share/sides { Side }
import ./access { ruled_out_by }
import ./negotiation { Negotiation }
import ./rules
import ./roles { Role }

// A form shows the message that follows each `where`.
pub type UserName = Text
  where not it.is_blank() and it.char_count() <= 100, "Enter a name of up to 100 characters."

pub data NegotiationIndexes { participant: store.Index<Text> }

pub NegotiationIndexes is store.Indexes<Text, Negotiation> {
  fn add_keys(edit self, _id: Text, saved: Negotiation) {
    @participant.add(saved.people.agent.id)
    @participant.add(saved.people.family.id)
    @participant.add(saved.people.nanny.id)
  }
}

pub type Negotiations = store.Table<Text, Negotiation, store.InMemory, NegotiationIndexes>

pub type State {
  // By user id. Show these to others, and not email addresses. Every account has one, so a side who
  // has none is one whose invitation was withdrawn.
  pub names: store.Table<Text, UserName> = store.Table(),
  pub negotiations: Negotiations = store.Table(),  // by id

  // By the negotiation's id and the user's.
  pub scorecards: store.Table<(Text, Text), Private<Scorecard>> = store.Table(),

  // By the same key. Saving points always saves a row here, so that having one gives nothing away.
  // Points from before choices could be ruled out have none.
  pub ruled_out: store.Table<(Text, Text), Private<RuledOut>> = store.Table(),

  // The ids of the disabled accounts. A query that reads the State can't read the accounts too, so
  // src/people.stet keeps this copy for showing a hold. Refusals go by the accounts themselves.
  pub disabled: store.Table<Text, (), store.Unsaved> = store.Table(),
}

pub State is store.Tables

// The sides that have given their points.
pub fn State.scored_sides(self, id: Str, saved: Negotiation) -> List<Side> {
  // The rules and the code both call this, so only these claims would notice a mistake in it.
  spec has_family = @scorecards.has((id, saved.people.family.id))
  spec has_nanny = @scorecards.has((id, saved.people.nanny.id))
  claim result.is_empty() == (not has_family and not has_nanny)
  claim (result.size == 2) == (has_family and has_nanny)

  var sides = List<Side>()
  if @scorecards.has((id, saved.people.family.id)) { sides.push(:family) }
  if @scorecards.has((id, saved.people.nanny.id)) { sides.push(:nanny) }
  sides
}

// This reads anyone's row, so src/main.stet lists the functions that may call it.
pub fn State.read_ruled_out(self, id: Str, owner: Str) -> RuledOut {
  stored = @ruled_out.get((id, owner)) else return []
  copy stored.read(private_rows.read_as(owner)) else []
}

// A withdrawal is for good, so it's given in place of a hold.
pub fn State.obstacle(self, saved: Negotiation) -> Obstacle? {
  if saved.outcome is not none { return none }
  withdrawn = Side.all.filter(side => not @names.has(saved.people.on(side).id))
  if not withdrawn.is_empty() { return :withdrawn(withdrawn) }
  disabled = Side.all.filter(side => @disabled.has(saved.people.on(side).id))
  if disabled.is_empty() { none } else { :disabled(disabled) }
}

// Whether all that has changed is this one negotiation's row, which is now `saved`.
pub spec fn only_replaces(before: State, after: State, id: Str, saved: Negotiation) -> Bool {
  after.negotiations.row(id) == saved
    and identical(after, State { ..before, negotiations: after.negotiations })
    and every other: Text {
      other == id or after.negotiations.row(other) == before.negotiations.row(other)
    }
}

// Whether no offer on the table has a choice that its sender has ruled out, and no agreement has
// one that either side has.
spec fn State.honors_ruled_out(self) -> Bool {
  every id: Text {
    if @negotiations.row(id) is some(saved) and saved.offers.last() is some(offer) {
      every side: Side {
        if side == offer.sender or saved.outcome is some(:agreed(_)) {
          avoids(offer.picks, ruled_out_by(self, id, saved.people.on(side).id))
        }
      }
    }
  }
}

// That covers a new server, and whatever was saved before choices could be ruled out.
pub proof fn is_honored_at_first(db: State) {
  claim if every key: (Text, Text) { db.ruled_out.row(key) is none } { db.honors_ruled_out() }
}

pub const database = saved_state.Database<State>.new()

// Users sign in with an email address that they've shown is theirs. Their session is in a cookie.
pub const store_options: saved_state.Options = saved_state.Options {
  members: members.Options {
    token_transport: :cookie,
    names: :confirmed_emails,
    top_role: Role.admin.rank(),  // So that an admin who leaves can be removed by another.
  },
}

pub State is saved_state.Stored {
  keeps_members = true
  keeps_jobs = true
  staff_role = Role.agent.rank()  // The lowest rank for an export that takes `Staff`.

  // This runs after every change, whichever mutation, job or sign-up made it. If a rule is broken,
  // nothing is saved. Each `proved require` has the prover show that no change can break its rule.
  fn rules(before: State, after: State, edit tx: saved_state.Tx) {
    State { names, negotiations, scorecards, ruled_out, disabled: _ } = after
    user = rules.Caller { id: tx.user_id, rank: tx.role }

    only_own_name = names.all_changes(before.names, (member_id, _, _) => member_id == user.id)
    tx.guard_rule("only staff can set someone else's name", only_own_name or user.is_staff())

    kept_names = tx.keeps_rule(
      "a name that's corrected is corrected in each of that person's open negotiations",
      names.all_changes(before.names, (member_id, was, now) => {
        (some(_), some(name)) = (was, now) else return true
        theirs = negotiations.all_with_key(it => it.participant, member_id).values()
        theirs.all(
          saved => saved.outcome is not none or rules.has_name(saved.people, member_id, name)
        )
      }),
    )
    proved require kept_names

    kept_points = tx.keeps_rule(
      "only a side gives points, only its own, and only before the first offer",
      scorecards.all_changes(before.scorecards, ((id, owner), _, now) => {
        now?.owner == owner and rules.may_score(user, owner, negotiations.get(id))
      }),
    )
    proved require kept_points

    kept_complete_points = tx.keeps_rule(
      "points are given to every choice",
      scorecards.all_changes(before.scorecards, ((id, owner), _, now) => {
        row = now else return true
        card = row.read(private_rows.read_as(owner)) else return false
        negotiations.get(id) is some(saved) and covers(card, saved.agenda.terms)
      }),
    )
    proved require kept_complete_points

    kept_ruling_out = tx.keeps_rule(
      "a side only rules out its own choices, and after an offer only reopens what it commits to",
      ruled_out.all_changes(before.ruled_out, ((id, owner), _, now) => {
        if now?.owner != owner or owner != user.id { return false }
        if rules.may_score(user, owner, negotiations.get(id)) { return true }
        made = rules.commitment(before.negotiations.get(id), negotiations.get(id)) else return false
        made.user_id == owner
          and rules.only_reopens(
            before.read_ruled_out(id, owner),
            after.read_ruled_out(id, owner),
            made.picks,
          )
      }),
    )
    proved require kept_ruling_out

    kept_commitments = tx.keeps_rule(
      "nobody sends or accepts an offer with a choice that they still have ruled out",
      negotiations.all_changes(before.negotiations, (id, was, now) => {
        made = rules.commitment(was, now) else return true
        avoids(made.picks, after.read_ruled_out(id, made.user_id))
      }),
    )
    proved require kept_commitments

    // So no agreement has a choice that either side still has ruled out.
    if not tx.skips_proof {
      proved require if before.honors_ruled_out() { after.honors_ruled_out() }
    }

    kept_withdrawals = tx.keeps_rule(
      "nobody gives points once a side's invitation has been withdrawn",
      scorecards.all_changes(before.scorecards, ((id, _), _, _) => {
        people = negotiations.get(id)?.people else return false
        names.has(people.family.id) and names.has(people.nanny.id)
      }),
    )
    proved require kept_withdrawals

    kept_negotiations = tx.keeps_rule(
      "a negotiation only changes as src/rules.stet allows",
      negotiations.all_changes(before.negotiations, (id, was, now) => {
        changed = now else return false
        earlier = was else return rules.may_open(user, changed)
        rules.may_change(user, earlier, changed, after.scored_sides(id, changed).size)
          or rules.only_corrects_names(user, earlier, changed, names)
      }),
    )
    proved require kept_negotiations

    kept_holds = tx.keeps_rule(
      "no offer is sent or accepted while either side is disabled",
      negotiations.all_changes(before.negotiations, (_, was, now) => {
        (some(earlier), some(changed)) = (was, now) else return true
        rules.respects_hold(tx.members, earlier, changed)
      }),
    )
    proved require kept_holds

    kept_suggestions = tx.keeps_rule(
      "an offer is only marked as suggested if it changes one or two terms and raises both scores",
      negotiations.all_changes(before.negotiations, (id, was, now) => {
        changed = now else return true
        if changed.offers == was?.offers or changed.offers.last()?.was_suggested != true {
          return true
        }

        (family, nanny) = (changed.people.family.id, changed.people.nanny.id)
        family_row = scorecards.get((id, family)) else return false
        nanny_row = scorecards.get((id, nanny)) else return false
        family_card = family_row.read(private_rows.read_as(family)) else return false
        nanny_card = nanny_row.read(private_rows.read_as(nanny)) else return false
        rules.latest_is_small_change(changed.offers)
          and rules.latest_gains(changed.offers, family_card)
          and rules.latest_gains(changed.offers, nanny_card)
      }),
    )
    proved require kept_suggestions

    kept_open_suggestions = tx.keeps_rule(
      "an offer is only marked as suggested if neither side had ruled out any of its choices",
      negotiations.all_changes(before.negotiations, (id, was, now) => {
        changed = now else return true
        offer = changed.offers.last() else return true
        changed.offers == was?.offers
          or not offer.was_suggested
          or (avoids(offer.picks, before.read_ruled_out(id, changed.people.family.id))
            and avoids(offer.picks, before.read_ruled_out(id, changed.people.nanny.id)))
      }),
    )
    proved require kept_open_suggestions
  }
}
