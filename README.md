# Better Terms for Both

A nanny agency's negotiation page. An agent opens a negotiation between a family and a nanny, on a few terms such as pay, finishing time and vacation. Each side privately gives points to every choice and rules out any that it can't do, and then they exchange complete offers. For the offer on the table, the app suggests changes to one or two terms that both would prefer and can do. If the agent starts another with the same terms, each side's points screen is filled in from what they gave before. NOTES.md has the rules.

## Starting it

    ADMIN_EMAIL=you@example.com ADMIN_PASSWORD=a-long-password stet run --watch

Open http://127.0.0.1:8081 and sign in as that admin. Choose New negotiation, and invite a family and a nanny. `stet run` prints their emails, whose links you can open in other browser profiles. The server also starts with no settings, but then nobody can open a negotiation. Running it this way needs Node 22.15 or later.

    stet prove --thorough
    stet test --thorough --scripts    # needs Chromium, and the scripts need Python 3.9

## What's proved
- **A suggestion strictly raises both sides' scores,** changes at most two terms, and has no choice that either side has ruled out, in any term. A side gets at most three, all different, with its own biggest gain first. No such change is missed, unless three others that are at least as good for that side are shown. That's proved of the search in src/trades.stet, and it's proved that a side is sent exactly what the search finds from the latest offer and what the two sides have saved. The agent gets none, and nor does anyone once it's over.
- **No agreement has a choice that either side still has ruled out,** whichever mutation makes it. Nor has the offer on the table one that its sender has.
- **Only you rule out or reopen your choices.** Once offers have begun, nothing more is ruled out, and a choice is only reopened by your sending or accepting an offer that has it. That takes a tick for each, and reopens just those. A refusal reopens nothing. Which choice a refusal names is only tested.
- **The agency is sent exactly the terms that have no choice open to both sides,** while the negotiation is open and no hold or withdrawal is shown. A side is never sent any, even if they're an admin.
- **Suggestions reveal only which of your better offers the other side prefers too and can do.** Any other points and ruled-out choices that agree about those get you the same reply, in the same order.
- **No other reply about a negotiation depends on anyone else's points or on what they've ruled out, apart from the mark on a suggested offer and the agency's notice,** and nor does a refusal. The notice never depends on points. That covers the list, the details and the terms (src/privacy.stet), and editing the terms, giving points, accepting and ending (src/private_writes.stet). What happens to an offer that you send depends on them only as far as your suggestions do.
- **Those five writes copy nobody's points or ruled-out choices to where others could read them,** including the writer's own. Apart from queuing its emails, each changes one negotiation or its writer's private rows for it, or both, and saves only what was sent, by whom and when. An offer is also marked, exactly when it was one of its sender's suggestions. That mark depends on both sides' points and what they've ruled out, and is shown to everyone who has a seat.
- **A negotiation is listed and shown to its two sides, its agent and the admins, and to nobody else.** A demoted agent loses it, and an admin who is a side has only that seat. Anyone else who asks for it or acts on it gets the same refusal as if it didn't exist. Its details are the saved terms, offers and outcome, with the reader's own points and ruled-out choices.
- **When the agent starts again, a side is sent just its own earlier points and ticks,** for exactly the choices that match, with the earlier one's title. They come from that one negotiation, and only if the same person was on the same side, gave points there, and hasn't saved here. Whoever has no seat in the earlier one gets the same details as if it didn't exist. Which texts read the same, and putting the points in the form, are only tested.
- **Starting again saves only the new negotiation and its emails.** It gives nobody points, rules nothing out and leaves the earlier one as it is, and it takes the agent's seat in the earlier one. Which one it was started from never changes.
- **Only the latest offer can be accepted, and only by the side that received it,** whichever mutation tries.
- **No offer is sent or accepted while either side's account is disabled,** whichever mutation tries. Disabling or enabling someone changes no negotiation and no points. What the page and the lists say about a hold is only tested.
- **A corrected name reaches each of that person's open negotiations,** and changes no term, point, offer or seat. A negotiation's names only change to those on its people's accounts, and never once it's over. That an invitation passes on the name that was typed is only tested.
- **Nobody gives points once a side's invitation has been withdrawn.** The rule recognizes that by the name which a withdrawal removes. That every other account has a name is only tested.
- **No mutation breaks the other rules in src/state.stet and src/rules.stet,** apart from the one on who sets a name, below. Only a side gives points, only its own, to every choice, and before the first offer. Terms don't change once they're scored. Offers are complete, wait for both sides' points, differ from the one on the table, are in their sender's name and are never changed. A side's fourth in a row has to be marked as a suggestion, and one that's marked changes at most two terms, raises both saved scores and was open to both sides. A negotiation that's over stays as it is.
- **Valid requests go through.** Editing the terms, giving points, sending, accepting and ending each succeed exactly when NOTES.md allows, including for an admin who stands in for the agent. Finding a repeated name among the terms is only tested. Terms, points, ruled-out choices and offers are saved as they were sent, so saving leaves a choice of every term open, and gives 0 points to any that's ruled out.
- **The job that emails people about negotiations skips anyone who has no seat in that one, is disabled, or hasn't accepted their invitation.** No other code sends mail, apart from that for accounts. Who is told of what, and the address and the text, are only tested.

Where the proofs stop:
- They trust Stet's libraries to say who is signed in and in what role, and to store the rows.
- They say nothing about a call that panics, or about how long a reply takes. The tests search for requests that panic.
- The proofs of privacy cover the exports that are named above, so a new one has to be added to them. They don't cover the emails that a write queues.
- The rules are proved of this build's changes, and not of rows that another release saved.

## What's checked as it runs
- Only staff can set someone else's name. A change that breaks that isn't saved.
- A negotiation's three people are different. The limits on the numbers of terms and choices, on points and on the lengths of texts are checked as each request is read.

## What's only tested
- All of the page, including each score and gain that it shows, what it says is ruled out, which choices an offer starts from, what a points screen starts from, that a printed agreement has no scores and says nothing of what was ruled out, whom an agent's search for a client finds, and that the longest terms and choices fit a screen 390 pixels wide.
- The rest of opening a negotiation, and accounts, roles and invitations.
- Who is said to be disabled or withdrawn, including after a restart. The page hides the suggestions during a hold, though a side's query still returns them.
- That the other exports give away no points, no ruled-out choice and no negotiation. src/privacy.tests finds each export by itself, and compares what it sends when only a secret differs.
- Screens that are out of date, two people acting at once, lost replies and restarts.

The gate notes two limits of those tests. The access test recognizes a leak by a name, and suggestions are only numbers, so they rest on the proofs and src/privacy.tests. Each race runs in 20 orders or fewer, and `stet test src/races.tests --for 5m` tries thousands.

Points and ruled-out choices are hidden from users, but they aren't encrypted, so whoever can read the server's disk can read them.

The owner has accepted these limits on privacy:
- **Suggestions show roughly how much each term matters to the other side.** Against 100 made-up nannies on the usual three terms, one unanswered offer named her most important term about 9 times in 10. Three gave each term's share of her points to within 2 to 4 percentage points on average, where a blind guess is off by 11. The limit on revisions slows that down, and doesn't stop it.
- **The mark on a suggested offer hints at its sender's gain.** If you were shown a trade, and the other side sends it unmarked, they had three others that were at least as good for them. The agent learns from a mark that both sides prefer that offer.

What you've ruled out or reopened affects what others are shown in only two ways. Neither names your choices, but both let someone work some of them out:
- **The suggestions, and the mark on one that's sent.** Every choice in a suggestion is open to both sides. If all of yours drop one of the choices that you offered, the other side has probably ruled it out, and each new offer can test another. If a choice starts to appear after they've sent it, they've probably reopened it.
- **The agency's notice that no choice of a term is open to both sides.** The agent and the admins learn that each of its choices is ruled out by someone. While it stands, any offer's choice for that term is one that the receiver has ruled out. If it goes when an offer is sent, the sender has reopened that choice. An agent who repeats it to a side tells them that the other has ruled out every choice that they left open.

## Finding your way
- src/ is the server. Start with state.stet for the data, rules.stet for how it may change, access.stet for who sees what, trades.stet for the search, and prefill.stet for filling in points.
- site/ is the page, which starts in site/src/app.stet. share/ has what both use.
- Anyone can join as a client, unless share/joining.stet says otherwise. Agents invite and disable clients. Admins give roles, and can demote or disable each other.

The page uses Stet's look, data tables, dialogs, toasts and combobox. It leaves out three parts that might fit:
- MultiSelect, for a term's choices, since a comma ends a chip and would split "$1,200".
- extra/sortable, since the order of terms and choices makes no difference to a score.
- extra/data_table, for the offers so far, which are a conversation with messages and always read newest first.

## Putting it online
Stet's pages are experimental. If you change a saved type, run `stet accept` and commit what it writes. A release from before points were filled in refuses data that this one has saved, so going back to one takes a backup.

For a hosting service, run `stet release --verify --target x86_64-linux-gnu` and then `stet deploy docker`, which adds a Dockerfile and out/backup. Ship everything in out/, and give it these settings. `stet doc DEPLOY BACKUPS` has the rest.
- HOST=0.0.0.0 serves other machines, and PORT is 8080 by default. HOSTS lists the names that people call it by, separated by commas, such as notes.example.com or a router's nas.lan or nas.fritz.box. The server refuses any other, apart from an address or a local name such as localhost.
- STET_BEHIND_PROXY=https says that a proxy in front of it handles TLS. With no proxy, as on a local network, set it to `none`. Passwords and cookies then travel unencrypted.
- DATA is the folder that it saves in, which has to be on a disk that lasts. After the first start, set DATA_THERE=1, so that it won't start empty if that disk is missing. Back it up with `out/backup --from FOLDER --to NEW_FOLDER`, and never with cp.
- ADMIN_EMAIL and ADMIN_PASSWORD add an admin. Use an address that's yours, since its mail can reset the password. If no admin can sign in, a new address adds another.
- SMTP is the mail relay's HOST:PORT, and SMTP_LOGIN is user:password@HOST if it needs a login. MAIL_FROM is the sender's address, and SITE_URL is where a mail's links lead. Without SMTP, the built server lets nobody join or be invited. `SMTP=log` prints the mail instead.
