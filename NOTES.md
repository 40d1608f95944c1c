# Notes

## Open questions
- **Enter in the offer dialog.** Enter on a choice, or on "I can do … after all", sends the offer, as it always has. That offer is complete and on the screen, so this was left when Enter stopped saving points. Should only "Send this offer" send it?

## Rules that must always hold
Who may do what:
- A **client** is a family or a nanny. They see the negotiations that they're a side in, give their own points, send and accept offers, and can walk away.
- An **agent** opens negotiations, sees and closes their own, and invites or disables clients. They never give points, send an offer or accept one in those.
- An **admin** is an agent who can also stand in for any other agent, and gives out roles.
- Nobody else can tell that a negotiation exists.

Points:
- Nobody is shown another person's points or scores: not the other side, not the agent and not an admin.
- Only you can give or change your points, and you give them to every choice.
- Nobody's points change once the first offer has been sent.
- A save stores just what its screen shows, and never follows a silent loss of that screen's changes.
- The terms don't change once someone has scored them.

Ruling out:
- Only you can rule out or reopen your choices, and nobody else is shown which they are. They affect what others are shown only through the suggestions, and the agency's notice that a term has no choice open to both sides.
- No suggestion and no agreement contains a choice that either side still has ruled out.
- Once offers have begun, nothing more is ruled out, and a choice is reopened only by your sending or accepting an offer that contains it.

Starting again:
- Your points screen is only ever filled in from your own points and ticks.
- Filled-in points and ticks count for nothing until that side saves them.
- Nothing that's done in the new negotiation changes the earlier one.

Suggestions:
- A suggestion changes one or two terms of the offer on the table, and strictly raises both sides' scores.
- An offer is only marked as a suggestion if it does both.
- Only the two sides see suggestions.

Offers:
- The family, the nanny and the agent are three different people, and are never swapped for others.
- No offer is sent until both sides have given their points.
- No offer is sent or accepted while either side is disabled.
- A hold, or a corrected name, changes no term, point or offer, and never who has a seat.
- An offer has one choice for every term, and nobody sends one in another's name.
- An offer that has been sent is never changed or removed.
- Only the latest offer can be accepted, and only by the side that received it.
- Nobody replaces an offer, or ends a negotiation, without having been shown the latest offer.
- Once a negotiation is agreed or ended, nothing in it changes, including its names.

## Other rules
- An agent can open a negotiation for someone who has been invited and hasn't yet signed in, but not for a disabled account.
- An agent chooses the family and the nanny from a list that shows each one's address first, since anyone can join under any name. An address that's typed there is only matched against addresses.
- Disabling a side, or withdrawing their invitation, doesn't end a negotiation.
- An open negotiation is on hold for as long as either side is disabled. Sending and accepting are refused with "This negotiation is on hold.", and giving points, editing the terms and ending it keep their rules. Nobody is emailed about a hold, and once both sides are enabled it goes on where it was. A disabled or demoted agent puts nothing on hold.
- During a hold, the page and everyone's list say "On hold: NAME can't take part at present", naming both if both are disabled, in place of whose move it is. The page shows no suggestions, and no button to send or accept. A dialog that was already open stays, and is refused.
- If a side's invitation is withdrawn, an open negotiation's page and the lists say "Can't go on: NAME's invitation was withdrawn", naming both if both were, in place of whose move it is or of a hold. Nobody is asked for points, even by an email that was still queued, and saving any is refused. Points that were given can still be read, and it can still be ended and its terms copied. Nobody is emailed about the withdrawal, and a new account at the same address doesn't get the seat.
- Inviting someone again under a new name corrects it in each of their open negotiations, including other agents'. Those that are over keep the name that they had. Someone who has accepted their invitation can't be invited again, so their name stays.
- A negotiation has 2 to 8 terms, each with 2 to 6 choices. No two terms, and no two choices of a term, have the same name, ignoring case, extra spaces and invisible characters.
- A choice gets 0 to 100 points, and an offer's score is the sum of the points for its choices. Points that show no preference at all are refused as a likely mistake.
- Only "Save my points" saves them, by pointer or keyboard. Enter in a number, a slider or a tick box does nothing.
- Points stay fixed once offers begin, since someone could try one set after another to work out the other side's. If someone has scored wrongly, the agent starts again with the same terms.
- A side rules a choice out by ticking "I can't do this" on the points screen, which holds its points at 0, and any other points for it are refused. Any other choice is "open" to that side. What's ruled out is saved with the points, and can be changed just when they can. Ruling out a whole term is refused with "Leave at least one choice of TERM open.", which comes before any refusal about the points. Each negotiation begins with nothing ruled out, even if it copies another's terms.
- A negotiation that's opened from "Start another with these terms" remembers which one it was started from, for good. That has to be one in which whoever opens it has the agent's seat. One that was started from scratch, or before this was remembered, has no earlier one.
- Until a side saves there, its points screen starts from the points and ticks that the same person, on the same side, has saved in the earlier one when the screen is opened, whether that's open, agreed or ended. It looks no further back. A choice that was reopened comes unticked, at 0. The screen says "Filled in from “TITLE”. Check them, then save.", with the earlier one's title. It can be saved unchanged, and the usual refusals apply.
- A choice is filled in from the one whose text and term's name both read the same, ignoring case, extra spaces and invisible characters, in any order. Any other starts at 0, unticked, and is labeled "New". There's no sentence and no label if the side gave no points there, if no choice matches, or once it has saved.
- A points screen that's open starts over, and is filled in afresh, if the agent adds or removes a choice, or rewords the terms in a way that changes what's filled in. If that drops an unsaved number, slider change or tick, and the points can still be saved, it says "Your agent changed the terms, so your unsaved changes are gone. Check everything, then save." The next Save is refused and scrolls to that sentence, ahead of any other refusal, and a double click counts as one press. The sentence stays until the screen is left. A change that was put back doesn't count, and one that isn't a valid number does.
- A filled-in screen also starts over, from what was saved, when its side saves in another tab. If that drops changes, it does the same, but the sentence begins "You saved your points somewhere else".
- Each side is shown up to three suggestions, ordered by its own gain, so the two may see different ones. They're the best of those that are open to both in every term, changed or not. There may be more, so the offer gives no count: "See what would suit you both better". If there are none, for whatever reason, the page says "No change to one or two terms would suit you both better."
- A suggestion's arrow leads from the choice on the table, on the left or above, to the suggested one, with each in one piece, whichever way they're written. An offer's terms and choices keep their order in the same way, in the history, in a new offer's notice, in "Accept these terms?" and in the private cards about what's ruled out.
- Suggestions may show roughly how much each term matters to the other side, and what it has ruled out. People are warned of that, and of the agency's notice, as they give their points.
- Either side may send the first offer. It starts from its sender's highest-scored open choices. A counteroffer starts from the offer on the table, with each choice that its sender has ruled out replaced by their highest-scored open one. Ties go to the first listed.
- In an offer dialog, each chosen choice has a tick in a circle, which shows even if the browser forces its own colors.
- An offer may contain what the other side has ruled out, and its sender isn't warned. Its receiver sees "You've ruled out TERM: CHOICE" for each, in their private card. Their points screen and offer dialog show what they've ruled out too.
- To send or accept an offer with choices that you've ruled out, you tick "I can do TERM: CHOICE after all" for each. Otherwise it's refused with "You've ruled out TERM: CHOICE.", naming the first that isn't ticked, unless there's another reason to refuse it. If it goes through, just those choices are reopened, for good and at 0 points. A tick for any other choice does nothing, and the ticks for accepting are cleared when a new offer arrives.
- While an open negotiation's sides have between them ruled out every choice of a term, the page and list of its agent, and of an admin who can stand in, say "No choice of TERM is open to both sides" for each such term, as well as whose move it is. A hold or a withdrawal is shown in its place. It blocks nothing, nobody is emailed, and a side is never sent it, even if they're an admin.
- A side can revise its own offer twice before the other answers, and sending a suggestion counts as a revision. After that it can only send suggestions.
- An offer that's the same as the one on the table is refused.
- An offer or an acceptance from a screen that's out of date is refused, and the person is shown what has changed.
- If an offer arrives under the offer dialog or "End with no agreement?", the agent's included, the dialog says "A new offer has come from NAME.", with the latest offer's terms and message, and no points or score. That includes one's own offer from another tab. What was picked and typed stays. The next press is refused and scrolls to that notice, and the one after goes through. Each further offer does the same. A press that was already on its way counts as the refused one, but a double click counts as one press, and one that's refused for a hold doesn't count.
- Either side, or the agent, can end a negotiation that hasn't been agreed.
- The agent sees the offers and their messages, and who has given their points.
- An offer that was one of its sender's suggestions is marked as one, for the other side and the agent to see. Any other is unmarked, even if both sides prefer it.
- People are emailed when a negotiation opens, when the other side is the second to score, when they get an offer, and when someone else accepts or ends it. An email has only a sentence and a link. Nobody gets one while they're disabled, or before they've accepted their invitation.
- An admin who is a side in a negotiation can't also stand in for its agent.
- An agent who is demoted no longer sees their negotiations, or gets email about them. The two sides can carry on.
- A printed agreement leaves out the reader's points and scores, and says nothing of what was ruled out. Printing the points screen, or the dialog for an offer, does print the reader's own points and what they've ruled out.
- Any term or choice that's allowed fits each screen at 390 pixels wide. A word that's too long for its place is broken across lines.

The owner has settled that these stay as they are:
- Someone who has changed sides gets a blank points screen, since what a nanny wants says nothing of what she'd want as a family. So does someone who wasn't in the earlier negotiation.
- The agent is trusted not to probe what's ruled out with a second account.
- Leaving or reloading the points screen drops unsaved changes without asking.
- Inviting someone again also sets their role, which is client where the form has no such field.
- Mail that was held up may be out of date.
- The accepted offer's message is shown and printed with the agreement.
