# Better Terms for Both

This is a web app in which a nanny agency helps a family and a nanny to agree on terms, such as pay, finishing time and vacation. The two seldom care most about the same term, so there's often a trade that would suit both. The app finds those trades without showing either side the other's points.

An agent opens a negotiation with a few terms, each with a few choices. Each *side*, the family and the nanny, privately gives points to every choice, and rules out any that it can't do. The other choices are *open* to it. Then they exchange complete offers, and either may go first. An offer's score is the sum of the points for its choices. For the offer on the table, the app suggests changes to one or two terms that raise both scores. If the agent starts another negotiation with the same terms, each side's points are filled in from what it gave before.

*The agency* means a negotiation's agent, or an admin who isn't a side in it. NOTES.md has the rules that aren't given here.

## An example
You play all three people, so you need three browser profiles. Start the server, which needs Node 22.15 or later, and saves its data in data/:

    ADMIN_EMAIL=you@example.com ADMIN_PASSWORD=a-long-password stet run

1. **Invite the two sides.** Open http://127.0.0.1:8080, and sign in with that address and password. Choose "New negotiation", and use "Invite someone" for Fay at fay@example.com, and again for Nia at nia@example.com.
2. **Sign them in.** The server prints each invitation in the terminal. Open each one's link in a profile of its own, set a password such as a-long-password, and sign in with it.
3. **Open the negotiation.** Back in your own form, choose Fay as the family and Nia as the nanny. Enter the title "Care for Leo", leave the terms as they are, and press "Open the negotiation".
4. **Give each side's points.** As Fay, and then as Nia, choose "Care for Leo" and "Give my points". Type these, and press "Save my points".

   | Term | Choices | Fay's points | Nia's points |
   |-|-|-|-|
   | Hourly pay | $24, $26, $28, $30 | 45, 30, 5, 0 | 0, 40, 65, 75 |
   | Finishing time | 5:00 pm, 5:30 pm, 6:00 pm, 6:30 pm | 0, 30, 60, 70 | 25, 15, 3, 0 |
   | Paid vacation | 10 days, 15 days, 20 days | 20, 12, 0 | 0, 33, 50 |

5. **Send an offer.** As Fay, press "Make the first offer". Choose $24, 5:00 pm and 10 days, and press "Send this offer". Fay sees that it scores 65 for her, and Nia sees that it scores 25 for her.
6. **Take a suggestion.** Nia's first suggestion is $24 → $30 and 5:00 pm → 6:00 pm. It says "+53 for you" and "Better for Fay too". Press its "Offer this instead", and then "Send this offer".
7. **Agree.** Fay's score has risen to 80, and Nia's to 78. As Fay, press "Accept this offer" and "Yes, accept". All three pages now say "Fay and Nia have agreed", on $30, 6:00 pm and 10 days.

The server also starts with no settings, but then there's no admin, so nobody can open a negotiation.

## What's proved
Each of these is proved of the server.

**Suggestions** (src/trades.stet). A suggestion strictly raises both sides' scores. It changes one or two terms of the latest offer, and has no choice that either side has ruled out. A side is sent the best three for itself, or all of them if there are fewer. They're all different, with its biggest gain first. The agency gets none, and nor does anyone once the negotiation is over. An offer is marked as a suggestion exactly when it was one of its sender's.

**Offers** (src/rules.stet). Only the latest offer can be accepted, and only by the side that received it. Offers wait for both sides' points. Each has a choice for every term, differs from the one on the table, is in its sender's name, and never changes. A side can revise its offer twice before the other answers, and after that can only send suggestions. No offer is sent or accepted while either side is disabled, and disabling or enabling someone changes no negotiation and no points. A negotiation that's over stays as it is.

**Points** (src/rules.stet). Only you give your points, to every choice, and before the first offer. The terms don't change once someone has scored them. Nobody gives points once a side's invitation has been withdrawn.

**Ruling out** (src/rules.stet and src/access.stet). Only you rule out your choices, and only before the first offer. Saving leaves a choice of every term open, and is refused if one that's ruled out has points. After that, a choice is only reopened when you send or accept an offer that has it, and tick that you can do it after all. A refusal reopens nothing. No agreement has a choice that either side still has ruled out, and the offer on the table has none that its sender has. The agency gets a notice of exactly the terms that have no choice open to both sides. A side never gets it, and there's none once the negotiation is over, or while a hold or a withdrawal is shown.

**Who sees a negotiation** (src/access.stet). Only its two sides, its agent and the admins can find it in their list, read it or act on it, and a demoted agent no longer can. Anyone else gets the same refusal as if it didn't exist. Its details have the saved terms, offers and outcome, with your own points and what you've ruled out. Email about it skips anyone who may not read it, is disabled, or hasn't accepted their invitation. The only other mail is about accounts.

**Privacy** (src/privacy.stet and src/private_writes.stet). Your points, and what you've ruled out, affect what others are sent in just three ways: the suggestions, the mark on a suggested offer, and the agency's notice. The notice never depends on points. Suggestions reveal only which of your better offers the other side also prefers and can do. Whether your offer goes through, and is marked, reveals no more than that. Editing the terms, giving points, sending, accepting and ending copy nobody's points or ruled-out choices to where others could read them. That you've given points is no secret.

**Starting again** (src/prefill.stet and src/agendas.stet). Only the earlier negotiation's agency can start another from it, and which one it was started from never changes. That gives nobody points, rules nothing out, and leaves the earlier one as it is. The new one's details tell you nothing of an earlier one that you may not read. What's filled in comes only from your own points and ticks in that one negotiation. It's sent, with that one's title, just when you were on the same side there, gave points there, haven't saved here, and some choice matches. Exactly the matching choices are filled in, but that each gets the right number and tick is only tested.

**Names** (src/people.stet). A corrected name reaches each of that person's open negotiations, and changes nothing else in them. A name there only ever changes to the one on that person's account.

**Valid requests.** From a screen that's up to date, editing the terms, giving points, sending, accepting and ending each succeed exactly when the rules here and in NOTES.md allow. What was sent is what's saved. An offer or an ending that doesn't name the latest offer is refused.

The proofs trust Stet's libraries to say who is signed in and in what role, and to store the rows. They say nothing about a call that panics, how long a reply takes, or rows that another release saved. Those about what others are sent cover the list, a negotiation's details, its suggestions, the terms to copy, and the replies to the five requests above. They don't cover emails, and a new request has to be added to them.

Some rules aren't proved, but are checked on every call. Only staff can set someone else's name, and a negotiation's three people are different. The limits on the numbers of terms and choices, on points and on the lengths of texts are checked as each request is read.

## What's only tested
- **All of the page is only tested.** That includes each score and gain that it shows, what it says is ruled out, what an offer or a points screen starts from, what a printed agreement leaves out, and whom an agent's search for a client finds. The page hides the suggestions during a hold, though the server still sends them to a side.
- **The dialogs and the points screen are tried on random runs of steps.** A dialog has to show an offer that arrives under it before a press can go through. A points screen has to store what it shows, and say when it has dropped changes. Other tests check that only its button saves it.
- **Drawing is tested in Chromium.** The longest terms and choices have to fit a screen 390 pixels wide, chosen choices have to be marked when the browser forces its colors, and Hebrew and Arabic terms have to be drawn in order.
- **Some of what the server says is only tested.** That covers each negotiation's title, names and whose move it is in a list, including that none of them comes from one that you may not read. It also covers the names in its details, who is said to have given points or to be disabled or withdrawn, which ruled-out choice a refusal names, and which texts read the same.
- **Accounts and email are only tested, apart from what's proved above.** So are roles, invitations and the rest of opening a negotiation. That includes who is emailed, where and in what words, and that every account has a name, since a missing one is how a withdrawal is recognized.
- **The privacy of the other requests is only tested.** src/privacy.tests finds each export by itself, and compares what it sends when only a secret differs.
- **Timing and failures are only tested.** The tests try screens that are out of date, two people acting at once, lost replies and restarts, and they search for requests that panic.

The access test recognizes a leak by a name, and suggestions are only numbers, so they rest on the proofs and src/privacy.tests. Each race runs in 20 orders or fewer, and `stet test src/races.tests --for 5m` tries thousands.

## Limits on privacy
Points and ruled-out choices are hidden from users, but they aren't encrypted, so whoever can read the server's disk can read them.

The owner has accepted these limits on privacy:
- **Suggestions show roughly how much each term matters to the other side.** Against 100 made-up nannies on the usual three terms, one unanswered offer named her most important term about 9 times in 10. Three gave each term's share of her points to within 2 to 4 percentage points on average, where a blind guess is off by 11. The limit on revisions slows that down, and doesn't stop it.
- **The mark on a suggested offer hints at its sender's gain.** If you were shown a trade, and the other side sends it unmarked, they had three others that were at least as good for them. The agent learns from a mark that both sides prefer that offer.

What you've ruled out or reopened affects what others are shown in only two ways. Neither names your choices, but both let someone work some of them out:
- **The suggestions, and the mark on one that's sent.** Every choice in a suggestion is open to both sides. If all of yours drop one of the choices that you offered, the other side has probably ruled it out, and each new offer can test another. If a choice starts to appear after they've sent it, they've probably reopened it.
- **The agency's notice that no choice of a term is open to both sides.** The agent and the admins learn that each of its choices is ruled out by someone. While it stands, any offer's choice for that term is one that the receiver has ruled out. If it goes when an offer is sent, the sender has reopened that choice. An agent who repeats it to a side tells them that the other has ruled out every choice that they left open. An agent who works with one side, or holds its account, can find all that the other has ruled out, by having it save again and again before the first offer. The agent is trusted not to.

## Known limits
- A long name, such as one of 49 characters, runs out of a suggestion's card.
- The refusal "You've ruled out TERM: CHOICE." can be drawn out of order for a Hebrew or Arabic term.
- With the longest terms, a new offer's notice is taller than a phone's window.

## Working on it
These two commands run the proofs and the tests. The tests need Chromium, and their scripts need Python 3.9.

    stet prove --thorough
    stet test --thorough --scripts

`stet run --watch` takes each edit as you make it, and serves the page on port 8081. The links in its emails still say 8080, where the page is blank, so change that to 8081.

- The server is in src/. Start with state.stet for the data, rules.stet for how it may change, access.stet for who sees what, trades.stet for the search, and prefill.stet for filling in points.
- The page is in site/, and starts in site/src/app.stet. share/ has what both use.
- The tests are in src/, in a .tests file for each subject. src/example.tests plays the example above.
- Anyone can join as a client, unless share/joining.stet says otherwise. Agents invite and disable clients. Admins give roles, and can demote or disable each other.

The page uses Stet's look, data tables, dialogs, toasts and combobox. It leaves out three parts that might fit:
- A term's choices don't use MultiSelect, since a comma ends a chip and would split "$1,200".
- Terms and choices don't use extra/sortable, since their order makes no difference to a score.
- The offers so far don't use extra/data_table, since they're a conversation with messages, and always read newest first.

## Putting it online
Stet's pages are experimental. If you change a saved type, run `stet accept` and commit what it writes. A release from before points were filled in refuses data that this one has saved, so going back to one takes a backup.

For a hosting service, run `stet release --verify --target x86_64-linux-gnu` and then `stet deploy docker`, which adds a Dockerfile and out/backup. Ship everything in out/, and give it these settings. `stet doc DEPLOY BACKUPS` has the rest.
- HOST=0.0.0.0 serves other machines, and PORT is 8080 by default. HOSTS lists the names that people call it by, separated by commas, such as notes.example.com or a router's nas.lan or nas.fritz.box. The server refuses any other, apart from an address or a local name such as localhost.
- STET_BEHIND_PROXY=https says that a proxy in front of it handles TLS. With no proxy, as on a local network, set it to `none`. Passwords and cookies then travel unencrypted.
- DATA is the folder that it saves in, which has to be on a disk that lasts. After the first start, set DATA_THERE=1, so that it won't start empty if that disk is missing. Back it up with `out/backup --from FOLDER --to NEW_FOLDER`, and never with cp.
- ADMIN_EMAIL and ADMIN_PASSWORD add an admin. Use an address that's yours, since its mail can reset the password. If no admin can sign in, a new address adds another.
- SMTP is the mail relay's HOST:PORT, and SMTP_LOGIN is user:password@HOST if it needs a login. MAIL_FROM is the sender's address, and SITE_URL is where a mail's links lead. Without SMTP, the built server lets nobody join or be invited. `SMTP=log` prints the mail instead.
