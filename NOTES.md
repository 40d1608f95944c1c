# Notes

## Rules that must always hold
Who may do what:
- A **client** is a family or a nanny. They see the negotiations that they're a side in, give their own points, send and accept offers, and can walk away.
- An **agent** opens negotiations, sees and closes their own, and invites or disables clients. They never give points, send an offer or accept one in those.
- An **admin** is an agent who gives out roles, and can stand in for any other agent, except in a negotiation where they're a side.
- Nobody else can tell that a negotiation exists.

Points:
- Nobody is shown another person's points or scores: not the other side, not the agent and not an admin.
- Only you can give or change your points, and you give them to every choice.
- Nobody's points change once the first offer has been sent, since someone could try one set after another to work out the other side's. If someone has scored wrongly, the agent starts again.
- A save stores just what its screen shows, and never follows a silent loss of that screen's changes.
- The terms don't change once someone has scored them.

Ruling out:
- Only you can rule out or reopen your choices, and nobody else is shown which they are. They affect what others are shown only through the suggestions, and the agency's notice that a term has no choice open to both sides.
- No suggestion and no agreement contains a choice that either side still has ruled out.
- Once offers have begun, nothing more is ruled out, and a choice is reopened only by your sending or accepting an offer that contains it.

Starting again:
- Your points screen is only ever filled in from your own points and ticks.
- Filled-in points and ticks count for nothing until that side saves them.
- Nothing that's done in the new negotiation changes the earlier one.

Suggestions:
- A suggestion changes one or two terms of the offer on the table, and strictly raises both sides' scores.
- An offer is only marked as a suggestion if it does both.
- Only the two sides see suggestions.

Offers:
- The family, the nanny and the agent are three different people, and are never swapped for others.
- No offer is sent until both sides have given their points.
- No offer is sent or accepted while either side is disabled.
- A hold, or a corrected name, changes no term, point or offer, and never who has a seat.
- An offer has one choice for every term, and nobody sends one in another's name.
- An offer that has been sent is never changed or removed.
- Only the latest offer can be accepted, and only by the side that received it.
- Nobody replaces an offer, or ends a negotiation, without having been shown the latest offer.
- Once a negotiation is agreed or ended, nothing in it changes, including its names.

## Other rules
These are the ones that neither SPEC.md nor README.md gives.

Opening a negotiation:
- An agent chooses the family and the nanny from a list that shows each one's address first, since anyone can join under any name. An address that's typed there is only matched against addresses.
- A side may be someone who has been invited and hasn't yet signed in, but not a disabled account.
- A negotiation has 2 to 8 terms, each with 2 to 6 choices. No two terms, and no two choices of a term, read the same. Texts *read the same* if they differ only in case, extra spaces or invisible characters.

People:
- The agent sees the offers and their messages, and who has given their points. If the agent is demoted or disabled, the two sides carry on.
- Inviting someone again sets their name and their role, which is client where the form has no such field. The name is corrected in other agents' open negotiations too. Someone who has accepted their invitation can't be invited again.

Holds and withdrawals:
- An open negotiation is on hold for as long as either side is disabled, and then goes on where it was. Sending and accepting are refused with "This negotiation is on hold.", even from a dialog that was already open. A hold stops nothing else.
- During a hold, the page and everyone's list say "On hold: NAME can't take part at present", naming both if both are disabled, in place of whose move it is. The page shows no suggestions, and no button to send or accept.
- If a side's invitation is withdrawn, the negotiation stays open. Its page and the lists say "Can't go on: NAME's invitation was withdrawn", naming both if both were, in place of whose move it is or of a hold. Nobody is asked for points, even by an email that was still queued. Points that were given can be read, and it can be ended and its terms copied. A new account at the same address doesn't get the seat.

Giving points:
- A choice gets 0 to 100 points. Points that show no preference at all are refused as a likely mistake.
- A side rules a choice out by ticking "I can't do this", which holds its points at 0, and is saved along with the points. Ruling out a whole term is refused with "Leave at least one choice of TERM open.", which comes before any refusal about the points.
- Only "Save my points" saves them, by pointer or keyboard. Enter in a number, a slider or a tick box does nothing.
- The screen warns people of what the suggestions and the agency's notice can give away.

Filling in points:
- Until a side saves, its points screen starts from what it has saved in the earlier negotiation when the screen is opened, whether that one is open, agreed or ended. The screen says "Filled in from “TITLE”. Check them, then save.", with the earlier one's title. It can be saved unchanged, and the usual refusals apply.
- A choice is filled in from the one whose text and term's name both read the same, in any order. One that was reopened comes unticked, at 0. One with no match starts at 0, unticked, and is labeled "New".
- If there's nothing to fill in, the screen is blank, with no sentence and no label. That goes for someone who wasn't in the earlier negotiation, and for someone who has changed sides, since what a nanny wants says nothing of what she'd want as a family. It also goes for a negotiation that was opened before the app remembered which one it was started from.

Unsaved points:
- A points screen that's open starts over, and is filled in afresh, if the agent adds or removes a choice, or rewords the terms in a way that changes what's filled in. A filled-in screen also starts over, from what was saved, when its side saves in another tab.
- If that drops an unsaved number, slider change or tick, and the points can still be saved, it says "Your agent changed the terms, so your unsaved changes are gone. Check everything, then save." After a save in another tab, the sentence begins "You saved your points somewhere else". It stays until the screen is left. A change that was put back doesn't count, and one that isn't a valid number does.
- The next Save is then refused and scrolls to that sentence, ahead of any other refusal. A double click counts as one press.
- Leaving or reloading the screen drops unsaved changes without asking.

Making an offer:
- A first offer starts from its sender's highest-scored open choices. A counteroffer starts from the offer on the table, with each choice that its sender has ruled out replaced by their highest-scored open one. Ties go to the first listed.
- In the offer dialog, each chosen choice has a tick in a circle, which shows even if the browser forces its own colors. Enter on a choice, or on "I can do … after all", sends the offer.
- Sending a suggestion counts as one of a side's two revisions.

A new offer:
- An offer or an acceptance from a screen that's out of date is refused, and the person is shown what has changed.
- If an offer arrives under the offer dialog or "End with no agreement?", the agent's included, the dialog says "A new offer has come from NAME.", with the latest offer's terms and message, and no points or score. That includes one's own offer from another tab. What was picked and typed stays.
- The next press is then refused and scrolls to that notice, and the one after goes through. Each further offer does the same. A press that was already on its way counts as the refused one, but a double click counts as one press, and one that's refused for a hold doesn't count.

Choices that are ruled out:
- An offer may contain what the other side has ruled out, and its sender isn't warned. Its receiver sees "You've ruled out TERM: CHOICE" for each, in their private card. Their points screen and offer dialog show what they've ruled out too.
- To send or accept an offer with choices that you've ruled out, you tick "I can do TERM: CHOICE after all" for each. Otherwise it's refused with "You've ruled out TERM: CHOICE.", naming the first that isn't ticked, unless there's another reason to refuse it. If it goes through, just those choices are reopened, for good and at 0 points. A tick for any other choice does nothing, and the ticks for accepting are cleared when a new offer arrives.
- The agency's notice is "No choice of TERM is open to both sides", for each such term. It's on the page and in the list, as well as whose move it is, and it blocks nothing.

Suggestions:
- There may be more than the three that are shown, so the offer gives no count: "See what would suit you both better". If there are none, for whatever reason, the page says "No change to one or two terms would suit you both better."
- The other side and the agent both see the mark on an offer that was a suggestion.

The agreement:
- The accepted offer's message is shown and printed with the agreement.
- A printed agreement leaves out the reader's points and scores, and says nothing of what was ruled out. Printing the points screen, or the dialog for an offer, does print the reader's own points and what they've ruled out.

Email:
- People are emailed when a negotiation opens, when the other side is the second to score, when they get an offer, and when someone else accepts or ends it. Nobody is emailed about a hold, a withdrawal or the agency's notice.
- An email has only a sentence and a link. One that was held up may be out of date.

Drawing:
- Any term or choice that's allowed fits each screen at 390 pixels wide. A word that's too long for its place is broken across lines.
- A suggestion's arrow leads from the choice on the table, on the left or above, to the suggested one, with each in one piece, whichever way they're written. An offer's terms and choices keep their order in the same way, in the history, in a new offer's notice, in "Accept these terms?" and in the private cards about what's ruled out.
