# Enough to Argue About

An agency's matcher for writers and art directors. A creative director posts a handful of campaign ideas. Everyone ranks them, and says how much disagreement they'd like in a partner. The app counts the pairs of ideas that two people put in opposite order, and suggests those who fall within both ranges. Two who agree to a trial project see their rankings side by side, with each argument to be had.

NOTES.md has the rules, and the questions that the brief left open.

## Starting it
    ADMIN_EMAIL=you@example.com ADMIN_PASSWORD=a-long-password stet run --watch

Open http://127.0.0.1:8081, sign in, and invite people from People. `stet run` prints each invitation's link instead of mailing it. The server also starts with no settings, but then nobody can sign in. An admin can do all that a creative director can, and can demote or disable any other admin. `stet test` runs the tests, which need Node 22.15 or later and Chromium.

## What's proved
For every mutation, including any that's added later (src/rules.stet). These are also checked as each change is saved.
- Only a director or an admin can post or change a round, and a round that has been ranked isn't reworded or deleted.
- People rank only for themselves, while the round is open. A ranking and its craft are then locked, and a range can only widen.
- Every offer, and so every trial, joins one writer with one art director within both of their ranges.
- A trial starts only when one of the two accepts the other's offer, for the project that was offered. Nobody has two partners at once in a round, or concedes an argument for someone else.

For what the server sends (src/access.stet, against src/promises.stet):
- Each suggestion joins one writer with one art director within both ranges, and someone who hasn't submitted gets none. Every such match is found. Leaving out just those who have left the agency, and the order of the list, are only tested.
- A director gets a round's trials only after submitting a ranking.
- Another person's ranking is handed out only to their agreed partner. The compiler checks that, apart from the rules, just three functions can open a saved ranking: for its owner, for a partner, and for a blurred count.
- Counts that are blurred together can't be told apart by any range that can be chosen.
- The pairs that are counted are those in opposite order, each once. The proof shares the code's test of which idea is higher, so the count is also tested against another method, for every two rankings of five ideas.

## What's only tested
- That nothing else in a reply gives away a ranking, a range, an offer or a trial (src/secrets.tests).
- That what should be allowed is, the wording of refusals, who may offer again after a no, and the emails.
- Races, lost replies, crashes and restarts.
- Signing in, and the whole page, including its figures and drawings.

Whoever can read the server's files can read every ranking.

## The code
- src/ is the server. Start with state.stet, rules.stet and access.stet. Each of rounds, entries, suggestions, trials, partners and desk exports one feature, and has its scenes in a .tests file.
- share/ has the counting and the types that both sides use.
- site/ is the page. It uses Stet's look, sortable, data_table, range_slider, dialog, menus, toasts, avatar and icons. The crossing strands (site/src/braid.stet) are drawn by hand, since Stet has no part for charts.

## Putting it online
Stet's pages are experimental, and `stet doc KNOWN.pages` lists their known bugs.

For a hosting service, run `stet release --verify --target x86_64-linux-gnu` and then `stet deploy docker`, which adds a Dockerfile and out/backup. Ship everything in out/, and give it these settings. `stet doc DEPLOY BACKUPS` has the rest.
- HOST=0.0.0.0 serves other machines, and PORT is 8080 by default. HOSTS lists the names that people call it by, separated by commas, such as notes.example.com or a router's nas.lan or nas.fritz.box. The server refuses any other, apart from an address or a local name such as localhost.
- STET_BEHIND_PROXY=https says that a proxy in front of it handles TLS. With no proxy, as on a local network, set it to `none`. Passwords and cookies then travel unencrypted.
- DATA is the folder that it saves in, which has to be on a disk that lasts. After the first start, set DATA_THERE=1, so that it won't start empty if that disk is missing. Back it up with `out/backup --from FOLDER --to NEW_FOLDER`, and never with cp.
- ADMIN_EMAIL and ADMIN_PASSWORD add an admin. Use an address that's yours, since its mail can reset the password. If no admin can sign in, a new address adds another.
- SMTP is the mail relay's HOST:PORT, and SMTP_LOGIN is user:password@HOST if it needs a login. MAIL_FROM is the sender's address, and SITE_URL is where a mail's links lead.
