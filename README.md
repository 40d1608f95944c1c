# Better Terms for Both

A nanny agency's negotiation page. An agent opens a negotiation between a family and a nanny, on a few terms such as pay, finishing time and vacation. Each side privately gives points to every choice and rules out any that it can't do, and then they exchange complete offers. For the offer on the table, the app suggests changes to one or two terms that both would prefer and can do. If the agent starts another with the same terms, each side's points screen is filled in from what they gave before. NOTES.md has the rules.

An offer's score is the sum of the points for its choices. Either side may send the first offer. A choice that a side hasn't ruled out is *open* to it.

## Starting it

    ADMIN_EMAIL=you@example.com ADMIN_PASSWORD=a-long-password stet run --watch

Open http://127.0.0.1:8081 and sign in as that admin. Choose New negotiation, and invite a family and a nanny. `stet run` prints their emails, whose links you can open in other browser profiles. The server also starts with no settings, but then nobody can open a negotiation. Running it this way needs Node 22.15 or later.

    stet prove --thorough
    stet test --thorough --scripts    # needs Chromium, and the scripts need Python 3.9

## What's proved
These are proved of the server. The page is only tested. A *side* is the family or the nanny, and *the agency* is a negotiation's agent, or an admin who isn't a side in it.

Suggestions (src/trades.stet):
- **A suggestion strictly raises both sides' scores.** It changes one or two terms of the latest offer, and has no choice that either side has ruled out.
- **A side is sent the best three for itself,** or all of them if there are fewer. They're all different, with its biggest gain first. The agency gets none, and nor does anyone once the negotiation is over.
- **An offer is marked as a suggestion exactly when it was one of its sender's.**

Offers (src/rules.stet):
- **Only the latest offer can be accepted, and only by the side that received it.**
- **Offers wait for both sides' points.** Each has a choice for every term, differs from the one on the table, is in its sender's name, and never changes. A side's fourth in a row has to be a suggestion.
- **No offer is sent or accepted while either side is disabled.** Disabling or enabling someone changes no negotiation and no points.
- **A negotiation that's over stays as it is.**

Points and ruling out (src/state.stet):
- **Only you give your points,** to every choice, and before the first offer. The terms don't change once someone has scored them.
- **Only you rule out your choices,** and only before the first offer. Saving leaves a choice of every term open, and any that's ruled out has 0 points.
- **After that, a choice is only reopened when you send or accept an offer that has it,** and tick that you can do it after all. A refusal reopens nothing.
- **No agreement has a choice that either side still has ruled out.** The offer on the table has none that its sender has.
- **The agency's notice names exactly the terms that have no choice open to both sides.** There's none once the negotiation is over, or while a hold or a withdrawal is shown. A side is never sent it.
- **Nobody gives points once a side's invitation has been withdrawn.**

Privacy (src/privacy.stet and src/private_writes.stet):
- **Only its two sides, its agent and the admins can find a negotiation in their list, read it or act on it.** A demoted agent no longer can. Anyone else gets the same refusal as if it didn't exist.
- **Its details have the saved terms, offers and outcome,** with your own points and what you've ruled out.
- **Your points, and what you've ruled out, affect what others are sent in just three ways:** the suggestions, the mark on a suggested offer, and the agency's notice. The notice never depends on points. That you've given points is no secret.
- **Suggestions reveal only which of your better offers the other side also prefers and can do.** Whether your offer goes through, and is marked, reveals no more than that.
- **Editing the terms, giving points, sending, accepting and ending copy nobody's points or ruled-out choices** to where others could read them.
- **Email about a negotiation skips anyone who may not read it,** is disabled, or hasn't accepted their invitation. The only other mail is about accounts.

Starting again (src/prefill.stet):
- **What's filled in comes only from your own points and ticks,** in the one negotiation that this was started from. It's sent, with that one's title, just when you were on the same side there, gave points there, haven't saved here, and some choice matches. Exactly the matching choices are filled in. That each gets the right number and tick is only tested.
- **The new negotiation's details tell you nothing of an earlier one that you may not read.**
- **Starting again gives nobody points, rules nothing out, and leaves the earlier one as it is.** Only the earlier one's agency can do it, and which one it was started from never changes.

Names and requests:
- **A corrected name reaches each of that person's open negotiations,** and changes nothing else in them. A name there only ever changes to the one on that person's account.
- **Valid requests go through.** From a screen that's up to date, editing the terms, giving points, sending, accepting and ending each succeed exactly when the rules here and in NOTES.md allow. What was sent is what's saved.

Where the proofs stop:
- They trust Stet's libraries to say who is signed in and in what role, and to store the rows.
- They say nothing about a call that panics, or about how long a reply takes. The tests search for requests that panic.
- The proofs about what others are sent cover the list, a negotiation's details, its suggestions, the terms to copy, and the replies to editing the terms, giving points, sending, accepting and ending. A new request has to be added to them. They don't cover emails.
- They're about this build's changes, and not about rows that another release saved.

## What's checked as it runs
- Only staff can set someone else's name. A change that breaks that isn't saved.
- A negotiation's three people are different. The limits on the numbers of terms and choices, on points and on the lengths of texts are checked as each request is read.

## What's only tested
- All of the page, including each score and gain that it shows, what it says is ruled out, which choices an offer starts from, what a points screen starts from, that a printed agreement has no scores and says nothing of what was ruled out, whom an agent's search for a client finds, and that the longest terms and choices fit a screen 390 pixels wide.
- That a dialog shows an offer that arrives under it before a press can go through. The server's part is proved: it refuses an offer or an ending that doesn't name the latest offer.
- That only its button saves a points screen, that it stores what's shown, and that it says when it has dropped changes. Both this and the dialogs are tried on random runs of steps.
- That chosen choices are marked when the browser forces its colors, and that Hebrew and Arabic terms are drawn in order. test/drawing.py looks at both in Chromium.
- Each negotiation's title, names and whose move it is in a list, including that none of them comes from a negotiation that you may not read. Also the names in its details, and who is said to have given points.
- Which texts read the same, both for refusing a repeated term or choice and for filling in points.
- Which ruled-out choice a refusal names.
- Who is emailed about what, at which address and in what words.
- The rest of opening a negotiation, and accounts, roles and invitations. That includes that an invitation passes on the name that was typed, and that every account has a name, since a missing one is how a withdrawal is recognized.
- Who is said to be disabled or withdrawn, including after a restart. The page hides the suggestions during a hold, though the server still sends them to a side.
- That the other requests give away no points, no ruled-out choice and no negotiation. src/privacy.tests finds each export by itself, and compares what it sends when only a secret differs.
- Screens that are out of date, two people acting at once, lost replies and restarts.

The gate notes two limits of those tests. The access test recognizes a leak by a name, and suggestions are only numbers, so they rest on the proofs and src/privacy.tests. Each race runs in 20 orders or fewer, and `stet test src/races.tests --for 5m` tries thousands.

Points and ruled-out choices are hidden from users, but they aren't encrypted, so whoever can read the server's disk can read them.

The owner has accepted these limits on privacy:
- **Suggestions show roughly how much each term matters to the other side.** Against 100 made-up nannies on the usual three terms, one unanswered offer named her most important term about 9 times in 10. Three gave each term's share of her points to within 2 to 4 percentage points on average, where a blind guess is off by 11. The limit on revisions slows that down, and doesn't stop it.
- **The mark on a suggested offer hints at its sender's gain.** If you were shown a trade, and the other side sends it unmarked, they had three others that were at least as good for them. The agent learns from a mark that both sides prefer that offer.

What you've ruled out or reopened affects what others are shown in only two ways. Neither names your choices, but both let someone work some of them out:
- **The suggestions, and the mark on one that's sent.** Every choice in a suggestion is open to both sides. If all of yours drop one of the choices that you offered, the other side has probably ruled it out, and each new offer can test another. If a choice starts to appear after they've sent it, they've probably reopened it.
- **The agency's notice that no choice of a term is open to both sides.** The agent and the admins learn that each of its choices is ruled out by someone. While it stands, any offer's choice for that term is one that the receiver has ruled out. If it goes when an offer is sent, the sender has reopened that choice. An agent who repeats it to a side tells them that the other has ruled out every choice that they left open. An agent who works with one side, or holds its account, can find all that the other has ruled out, by having it save again and again before the first offer. The agent is trusted not to.

## Known limits
- A long name, such as one of 49 characters, runs out of a suggestion's card.
- The refusal "You've ruled out TERM: CHOICE." can be drawn out of order for a Hebrew or Arabic term.
- With the longest terms, a new offer's notice is taller than a phone's window.

## Finding your way
- src/ is the server. Start with state.stet for the data, rules.stet for how it may change, access.stet for who sees what, trades.stet for the search, and prefill.stet for filling in points.
- site/ is the page, which starts in site/src/app.stet. share/ has what both use.
- Anyone can join as a client, unless share/joining.stet says otherwise. Agents invite and disable clients. Admins give roles, and can demote or disable each other.

The page uses Stet's look, data tables, dialogs, toasts and combobox. It leaves out three parts that might fit:
- MultiSelect, for a term's choices, since a comma ends a chip and would split "$1,200".
- extra/sortable, since the order of terms and choices makes no difference to a score.
- extra/data_table, for the offers so far, which are a conversation with messages and always read newest first.

## Putting it online
Stet's pages are experimental. If you change a saved type, run `stet accept` and commit what it writes. A release from before points were filled in refuses data that this one has saved, so going back to one takes a backup.

For a hosting service, run `stet release --verify --target x86_64-linux-gnu` and then `stet deploy docker`, which adds a Dockerfile and out/backup. Ship everything in out/, and give it these settings. `stet doc DEPLOY BACKUPS` has the rest.
- HOST=0.0.0.0 serves other machines, and PORT is 8080 by default. HOSTS lists the names that people call it by, separated by commas, such as notes.example.com or a router's nas.lan or nas.fritz.box. The server refuses any other, apart from an address or a local name such as localhost.
- STET_BEHIND_PROXY=https says that a proxy in front of it handles TLS. With no proxy, as on a local network, set it to `none`. Passwords and cookies then travel unencrypted.
- DATA is the folder that it saves in, which has to be on a disk that lasts. After the first start, set DATA_THERE=1, so that it won't start empty if that disk is missing. Back it up with `out/backup --from FOLDER --to NEW_FOLDER`, and never with cp.
- ADMIN_EMAIL and ADMIN_PASSWORD add an admin. Use an address that's yours, since its mail can reset the password. If no admin can sign in, a new address adds another.
- SMTP is the mail relay's HOST:PORT, and SMTP_LOGIN is user:password@HOST if it needs a login. MAIL_FROM is the sender's address, and SITE_URL is where a mail's links lead. Without SMTP, the built server lets nobody join or be invited. `SMTP=log` prints the mail instead.
