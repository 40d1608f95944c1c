# Better Terms for Both

A nanny agency's negotiation page. An agent opens a negotiation between a family and a nanny, on a few terms such as pay, finishing time and vacation. Each side privately gives points to every choice, and then they exchange complete offers. For the offer on the table, the app suggests changes to one or two terms that both would prefer. NOTES.md has the rules, and the open questions.

## Starting it

    ADMIN_EMAIL=you@example.com ADMIN_PASSWORD=a-long-password stet run --watch

Open http://127.0.0.1:8081 and sign in as that admin. Choose New negotiation, and invite a family and a nanny. `stet run` prints their emails, whose links you can open in other browser profiles. The server also starts with no settings, but then nobody can open a negotiation. Running it this way needs Node 22.15 or later.

    stet prove --thorough
    stet test --thorough --scripts    # the scripts need Python 3.9 and Chromium

## What's proved
- **A suggestion strictly raises both sides' scores,** and changes at most two terms. No such change is missed, unless three others that are at least as good for you are shown. That's proved of the search, in src/trades.stet. That each side's query gives the search the right points is only tested, but it's proved that no mutation can mark an offer as suggested unless it raises both saved scores.
- **The search reveals only which changes the other side prefers.** Any other points that prefer the same changes give the same suggestions, in the same order.
- **The list and the details of negotiations don't depend on what anyone else's points are.** Nor do the suggestions of anyone but that negotiation's two sides (src/privacy.stet).
- **Only the latest offer can be accepted, and only by the side that received it.** That's proved for every mutation, and it's proved that the function which decides lets every such acceptance through.
- **No mutation breaks the other rules in src/rules.stet.** Only a side gives points, and only its own, before the first offer. Terms don't change once they're scored. Offers are complete, wait for both sides' points, are in their sender's name and are never changed. A negotiation that's over stays as it is.

## What's only tested
- All of the page, including each score and gain that it shows.
- Who can see a negotiation, and that mutations and their refusals give away no points. How long a reply takes isn't tested.
- The checks on terms and points as they're entered, the limit on revisions, email and accounts.
- Screens that are out of date, two people acting at once, lost replies and restarts.

Points are hidden from users, but they aren't encrypted, so whoever can read the server's disk can read them. Someone who keeps track of their suggestions over many offers can also narrow down what the other side cares about.

## Finding your way
- src/ is the server. Start with state.stet for the data, rules.stet for how it may change, access.stet for who sees what, and trades.stet for the search.
- site/ is the page, which starts in site/src/app.stet. share/ has what both use.
- Anyone can join as a client, unless share/joining.stet says otherwise. Agents invite and disable clients. Admins give roles, and can demote or disable each other.

The page uses Stet's look, data tables, dialogs, toasts and combobox. It leaves out three parts that might fit:
- MultiSelect, for a term's choices, since a comma ends a chip and would split "$1,200".
- extra/sortable, since the order of terms and choices makes no difference to a score.
- extra/data_table, for the offers so far, which are a conversation with messages and always read newest first.

## Putting it online
Stet's pages are experimental. If you change a saved type, run `stet accept` and commit what it writes.

For a hosting service, run `stet release --verify --target x86_64-linux-gnu` and then `stet deploy docker`, which adds a Dockerfile and out/backup. Ship everything in out/, and give it these settings. `stet doc DEPLOY BACKUPS` has the rest.
- HOST=0.0.0.0 serves other machines, and PORT is 8080 by default. HOSTS lists the names that people call it by, separated by commas, such as notes.example.com or a router's nas.lan or nas.fritz.box. The server refuses any other, apart from an address or a local name such as localhost.
- STET_BEHIND_PROXY=https says that a proxy in front of it handles TLS. With no proxy, as on a local network, set it to `none`. Passwords and cookies then travel unencrypted.
- DATA is the folder that it saves in, which has to be on a disk that lasts. After the first start, set DATA_THERE=1, so that it won't start empty if that disk is missing. Back it up with `out/backup --from FOLDER --to NEW_FOLDER`, and never with cp.
- ADMIN_EMAIL and ADMIN_PASSWORD add an admin. Use an address that's yours, since its mail can reset the password. If no admin can sign in, a new address adds another.
- SMTP is the mail relay's HOST:PORT, and SMTP_LOGIN is user:password@HOST if it needs a login. MAIL_FROM is the sender's address, and SITE_URL is where a mail's links lead. Without SMTP, the built server lets nobody join or be invited. `SMTP=log` prints the mail instead.
