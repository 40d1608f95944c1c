# Reviews

## 2027-01-09, of 05784ed

### What was tried
- **The built server:** a stranger and a visitor, repeated calls, odd text, numbers out of range, 100 three-way races of accepting, revising and closing, a kill and restart, a store cut short, and a mail relay that hangs or refuses one address. Also 600 full-length offers in one negotiation, and a list of 3,000.
- **A plain model:** 250 random negotiations, each started from the last, with many ties, ruled-out and reopened choices, and shuffled terms. Everything that was filled in matched, and so did all 2,000 sets of suggestions.
- **The page,** in scenes and in Chromium: the agent editing under an open points screen, two tabs, two people editing the terms, going offline, Back and reload, double clicks, bad numbers, a slow first load, over 70 clients in the picker, printing, long names and random presses.

No wrong suggestion or wrong acceptance was found, nobody was shown another's points, and nothing that had been saved was lost.

### Bugs
1. **A filled-in points screen drops a side's changes without a word, and Save then stores the earlier points.**
   - *Input.* Nia's points in "Care for Leo" are 0, 40, 65; 25, 3; 0, 33, 50. Ada starts another from it. On the filled-in screen, Nia ticks "I can't do this" for Finish: 6 pm. Before she saves, Ada edits the terms and adds $20 to Pay. Nia presses "Save my points".
   - *Right answer.* Her tick is saved, or she's told that it has gone before anything is. NOTES.md lets the screen start over, and that isn't the complaint. She believes that she has ruled out 6 pm, and the first offer fixes her points for good. In the nearest cases the page does stop her: a blank screen that starts over is refused as all equal, and a rewording that leaves the form as it is gets "That wasn't saved, because this has changed since you opened it."
   - *What it did.* The tick went, with no notice, and the first press of Save went through. It stored 0, 40, 65, 0; 25, 3; 0, 33, 50 with nothing ruled out, so 6 pm is open to her. Points set with a slider go just as silently. At 390 pixels wide, Pay and Finish are both off the screen when Save is in view. A number that was typed is quoted in a notice, but Save goes through then too.
2. **A long name runs out of each suggestion's card** (looks only).
   - *Input.* The family is called "Maria Fernanda and Christopher Rodriguez-Whitmore", which is 49 of the 100 characters allowed. It sends an offer that has suggestions, and the nanny opens the negotiation.
   - *Right answer.* "Better for NAME too" stays inside its card, as the name does elsewhere on that page.
   - *What it did.* The label sticks out of the card by about 100 pixels, and the page scrolls sideways: it's 466 pixels wide in a window of 390, and 1,241 in one of 1,200. A name of 40 characters stuck out too, and one of 34 didn't.

### For the owner to decide
- **An agent can read off exactly what a side has ruled out, with no offer sent.** README.md says that the agency's notice lets someone work out some of it. With a second account, it gives all of it. Ada started another from "Care for Leo", with an account of her own called "Nia" as the nanny. Fay is sent only names, so nothing told her, and she saved what was filled in. That account then saved three times, leaving one choice of each term open. The notice named Finish, nothing and Pay, which gave Fay's 5 pm and $28, and Fay's details never changed. Six saves cover the largest terms. Is the agent trusted that far?
- **Other ways to lose unsaved changes on a filled-in screen.** Following the title's link and coming Back puts the earlier points back with no notice, and a reload does that to ticks and sliders. The screen also starts over if the agent only changes "Pay" to "PAY", when the side has saved in the earlier negotiation since opening it. Should the page ask before it's left?
- **Inviting someone again also sets their role.** An admin invited Zed as an agent, and then corrected his name with "Invite someone" on the New negotiation screen, which has no field for a role. Zed became a client, and nothing said so. NOTES.md only says that the name is corrected.
- **Mail that was held up can be out of date.** After the relay had been down through a whole negotiation, the nanny got "You have a new offer" and then "…it needs your points", when she had already accepted.

## 2027-01-09, of 4005002

The code is the same as in the review above, so this looked elsewhere, and doesn't repeat its findings.

### What was tried
- **Accounts, on the built server:** an invited person who joins or asks for a reset instead, disabling and enabling them, addresses in another case or of odd forms, an agent acting on their equals, ADMIN_EMAIL set to a member's address, and no mail settings.
- **Upgrades:** data saved by the build of 35444db, opened by this one directly and by way of the two releases between, and then going back a release, which is refused with nothing lost.
- **Privacy outside the queries:** the HTML that the server draws and its cache headers, the log, calls from another site, markup and control characters in titles, terms and messages, Back after signing out, and a session that ends under an open offer.
- **The page, in Chromium:** reloading and leaving the agent's form, addresses typed into the picker but not chosen, terms with repeated ids, the staff's search, nine tabs, a new offer under each dialog, the keyboard, small and sideways phones, another time zone, printing in dark mode, high contrast, and Hebrew and Arabic terms.
- **Not tried:** out/backup and `stet release --verify`, whose tools weren't installed.

Nobody was shown another's points, nothing that had been saved was lost, and the server gave no wrong answer. Both bugs are in how the page is drawn.

### Bugs
1. **In high contrast, the offer dialog doesn't show which choices you're about to send.**
   - *Input.* Nia's browser forces its colors, as it does under a Windows contrast theme (here, Chromium with `forced-colors: active` emulated). She has ruled out $24, Fay offers $24, 5 pm, 10 days, and Nia chooses "Make a counteroffer".
   - *Right answer.* She can see that $28, 5 pm and 10 days are chosen. "Send this offer" asks nothing further, and Fay can accept it at once, for good.
   - *What it did.* All eight choices are the same outlined box, with no dot, tick or fill. Clicking one doesn't mark it either, and only the total score changes. The one label that looks like a selection is "on offer", which is on $24, while her offer is for $28. The dialog for a first offer has the same fault.
2. **A suggestion's arrow points the wrong way between Hebrew or Arabic choices.**
   - *Input.* With the ticket's terms and points, Finish is replaced by "Day off", whose choices are ראשון (Sunday) and then שישי (Friday). Fay offers the first choice of each term, and Nia reads her suggestions.
   - *Right answer.* The arrow leads from Sunday, which is on the table, to Friday, as the one above it leads from $24 to $28.
   - *What it did.* It leads from Friday to Sunday, in all three cards, and only the bold type says which is suggested. Arabic does the same. If the choices begin with a number, as 10 and 20 days do in Hebrew, the old one is also split: its "10" is drawn against the new choice, and its word is left alone after the arrow. The offer that the button starts is the right one.

### For the owner to decide
- **Should a dialog say that a new offer has come in?** Fay offered $24, and while Nia was writing a counteroffer of $26, Fay revised hers to $28 with "We can go to $28." Nia was stopped once, with "That wasn't saved, because this has changed since you opened it. Please check it and try again." The dialog doesn't mention a new offer or show its message. Only the small "on offer" label moves, and on a phone the page behind is covered. She pressed again, which replaced the $28 with her $26, and Fay accepted. A test expects this, though NOTES.md says that the person "is shown what has changed". "Walk away" gives the same sentence with no label at all, and the second press ended a negotiation in which Nia had just been offered her best terms.
- **Should Enter save a points screen that's only begun?** On a blank one, Nia typed 40 for $26 and pressed Enter, as one might to move on. That saved 0 for the other seven choices, and Fay was emailed that offers can begin. Fay's first offer then fixed those points for good. Nia is told that they're saved, and can change them until that offer.
- **Is an offer's message part of the agreement?** "I will only do this if the car is included." was printed under "Fay and Nia have agreed", just below the terms. Its sender is only told "Your agent will see this too", "Accept these terms?" leaves it out, and NOTES.md doesn't say that it's printed.
