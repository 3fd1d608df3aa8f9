# Enough to Argue About

An agency's matcher for writers and art directors. A creative director posts a handful of campaign ideas. Everyone ranks them, and says how much disagreement they'd like in a partner. The app counts the pairs of ideas that two people put in opposite order, and suggests those who fall within both ranges. Two who agree to a trial project see their rankings side by side, with each argument to be had. Either can then say, under seal, that they'd like to team up. If both do, they're a team, and are suggested to nobody until they part.

People may share a name, so each suggestion also shows the address that the person signs in with. Directors see who is in a team with whom on People, for the rounds that they've ranked themselves.

NOTES.md has the rules.

## Starting it
    ADMIN_EMAIL=you@example.com ADMIN_PASSWORD=a-long-password stet run --watch

Open http://127.0.0.1:8081, sign in, and invite people from People. `stet run` prints each invitation's link instead of mailing it. The server also starts with no settings, but then nobody can sign in. An admin can do all that a creative director can, and can demote or disable any other admin. `stet test` runs the tests, which need Node 22.15 or later and Chromium.

## What's proved
Here a *yes* is someone's wish to team up with their partner, and someone has *left* while "Disable" has them marked as gone from the agency.

**Of every change that's saved,** even by code that's added later (src/rules.stet). Each rule is also checked as the change is saved.
- Only a director or an admin can change someone else's profile, or post or change a round. A round that has been ranked isn't reworded or deleted.
- People rank only for themselves, while the round is open, and rank each idea once. A ranking and its craft are then locked, and a range can only widen.
- Two people's first offer in a round joins one writer with one art director, within both of their ranges. They stay a match, since rankings are locked and ranges only widen.
- A trial starts only when one of the two accepts the other's offer, for the project that was offered. Nobody has two partners at once in a round, or concedes an argument for someone else.
- A waiting offer can only be taken back by whoever made it, or answered by the other. After a no, only whoever said it can make the next offer between them in that round.
- A trial that's under way can only be ended by one of its partners. It can't be reworded, redated or deleted.
- A team forms only when one partner acts on the other's yes in a trial that's under way, and that ends the trial. Nobody is in two teams, and no offer is made or accepted by or to someone who is in one.
- People say yes only for themselves, in their own trial, while neither partner is in a team or has left. A yes is wiped when that trial ends, or when either partner joins a team or leaves. Otherwise only its owner can take it back.
- Only a teammate can end a team, unless one of them leaves, which always ends it.
- An invitation is only recorded under the person who makes that change, and the change in which someone leaves removes all that are recorded under them. That it's recorded at all, and that its link then stops working, are only tested.

**Of the count** (share/, against share/promised_count.stet, which calls none of the code):
- It's the number of pairs that two rankings put in opposite order, for any number of ideas, and it's the same from either side.
- In a suggestion, the two lowest counts are blurred into one ("0–1"), and so are the two highest. Every other count is exact. No range that can be chosen tells blurred counts apart.

**Of what the page is sent** (the claims on each query, against src/promises.stet):
- Someone who hasn't submitted sees no match in their suggestions, on a round's card or on the director's desk.
- The suggestions list each match once, and nobody else. Apart from the user's partner, they leave out anyone who has left or is in a team, and everyone if the user is in a team.
- Each suggestion has the right name, blurred count and project, and says truly whether it's the partner or an offer to answer. A round's card counts those suggestions or offers, or names the partner or the teammate.
- The number in "3 art directors have ranked" counts everyone of the other craft who has, with the same people left out. Everyone who is suggested is among them.
- Once a director has ranked a round, its desk has all of its trials that are under way, and no offer, refusal or ended trial. It also has just the standing teams that came from that round, with their dates.
- Only partners in a trial get a comparison, and they always do. It has the user's own ranking on their side and the partner's on the other, one argument for each opposite pair, and who has conceded it. It shows the user's own yes. It gives a reason that they can't say one if either partner is in a team or has left, and not otherwise.
- A teammate who is listed on People is that person's own, with the right name and address, in a standing team from a round that the director has ranked. No such teammate is missing from a row.
- Someone who is in a team is sent their own teammate's name, their round and their date, and anyone else is sent no team of their own. That the request is always answered is only tested.
- In a trial that's under way, whether a yes is refused doesn't depend on whether the partner has said one. A first yes changes nothing but the saved yeses.
- That a yes stays secret is only partly proved. The compiler checks that just two functions use `Yeses.has` to ask about one: to show the user their own, and to make a team (src/main.stet). It doesn't check the code in src/state.stet, which holds the yeses and could give one away. The rest is tested.
- Each suggestion, comparison and team has the address of that person's own account. The function that looks up a colleague's address for a member can only be called for someone who is suggested to the user, or is their partner or teammate. The compiler checks that no file but access.stet, notices.stet and people.stet looks an account up (package.stet).
- The compiler checks that, apart from the rules, just three functions can open a saved ranking: for its owner, for a partner, and to find a match. A match tells no more of the other's ranking than the blurred count does (src/secrecy.stet).

**Of what's accepted** (src/entries.stet, src/trials.stet and src/teams.stet). A valid ranking, widening, offer, answer, taking back, ending, yes or parting succeeds, and is saved as it was asked for. Accepting or passing only succeeds if the offer that the call names still waits, with the same project and date, and it changes no other offer. Any saved round can be closed or reopened (src/rounds.stet). Changing someone's role to a lower one leaves no invitation recorded under them (src/people.stet). Confirming "Disable" is refused if the person's teammate on People has changed since the question was asked (src/people.stet). That doesn't protect a team from a round that the director hasn't ranked.

### Where the proofs stop
- They trust Stet's store, and that signing in found the right person and role. They say nothing of a call that panics, of a full disk, or of what the page does with a reply.
- The proof about addresses doesn't cover the mail, or each person's own address on People, which are looked up separately.
- The rules are about changes. Rows that another release saved aren't checked again.
- The proof about a match takes for granted that the saved rankings and ranges are ones that the rules allow. That the rest of a reply keeps a ranking secret is only tested, and so is the secrecy of ranges.

## What's only tested
- That nothing else in a reply gives away a ranking, a range, an offer, a no, a trial, a concession, a yes, or who is in a team with whom, even to an admin (src/secrets.tests). A ranking is the secret before any offer, and while its owner has made one, has passed on one, is in a trial with someone else, or has ended one. How long a reply takes isn't compared.
- That a yes sends no mail, and nothing to the pages that others have open (src/teams.tests).
- The order of the suggestions, and the rest of what each says, such as whether an offer can be made. src/model.tests compares the server with a plain model on random moves, in rounds of 4 to 8 ideas, and as teams form and part across two rounds.
- How many people have ranked a round in all and who they are, and the project and dates in a comparison.
- That a valid round, profile or concession is accepted, and the wording of refusals.
- The emails, who gets each, whose address they give, that a trial's reminder goes out when it's due, and that repeated offers can't flood an inbox (src/notices.tests).
- That the page shows each address whole and in its own place, whatever people call themselves (src/addresses.tests), and that no other reply gives a member one (src/secrets.tests).
- Signing in, invitations, who may give out roles, that only directors get the desk and People, that People lists everyone, and that disabling someone marks them as having left.
- That a disabled or demoted sender's waiting invitations go from People, that their links are refused for good, and that no others are touched (src/invitations.tests).
- That accepting and passing ask first, and that the page answers only the offer in the question (src/answers.tests).
- That the app's own words stay in order whatever is typed (src/direction.tests), and that two headlines which read the same are refused (src/rounds.tests).
- The Team column's search, order and wrapping, the question before disabling, and the warnings for a director who hasn't ranked every round (src/people_teams.tests).
- Races, lost replies, crashes and restarts.
- The whole page, including its figures, advice and drawings, and that unsent work survives a reload (src/unsent.tests).
- That unsent work outlasts a session, is shown to nobody else, and is erased by signing out (src/unsent.tests).

## Limits
- **Invitations** that someone has accepted are left alone when their sender is disabled or demoted. So are those sent before the app saved who sent each, unless they're sent again, so look for "Invited" on People and withdraw those by hand.
- **Headlines** have to differ when a round is posted or edited. They're compared ignoring case, control characters and those that Unicode calls ignorable, with any run of white space as one space. Look-alike letters from other alphabets aren't caught, and nor is a headline that's typed backwards after a right-to-left override. A round that was saved with two alike can still be ranked and closed, but an edit has to tell them apart.
- **An unsent ranking or round** stays on its device when a session ends, or someone else signs in. Unless its owner sends or discards it, it's only lost when they sign out there, when it hasn't been opened for six months, or when the browser's storage is cleared. "Sign in with it", after choosing a password by a link, keeps the work of the password's owner, but counts as signing out for anyone else who is still signed in on that browser.

## Known flaws
- "Part ways" says that teaming up again takes a new trial, even if another trial of theirs carried on.
- A click outside the form for an offer discards what was typed.
- "Take it back" is one press, on a card that can move.
- The desk gives no addresses, and doesn't say that a trial's partners have left.
- On a phone, a long title with no spaces makes the desk and the partners' screen scroll sideways.

## Where the secrecy of rankings stops
The app sends a ranking only to its owner and their partner. But it shows counts, and counts add up.
- **Colleagues can pool their counts.** Say that someone is suggested to three colleagues, who ranked at random. Their three counts fix that person's ranking exactly 65% of the time for four ideas, and 28% for five (share/ranges.tests). More ideas take more colleagues.
- **A director or an admin can do that alone,** by inviting accounts of their own and ranking with each. Up to nine were enough in each of 20 tries, with 4 to 8 ideas. That also shows them matches before they rank as themselves. An invitation needs no second person, so they're trusted not to do this. Each such account is listed on People.
- **A suggestion says something of a range,** since the count is within it. Pooled suggestions say more.
- **Someone can take a colleague's name,** but not their address, which is beside every offer. Whoever accepts without reading it may share their ranking with the wrong person.
- **A partner can remember a ranking** after the trial has ended.
- **Whoever can read the server's files** can read every ranking.
- **Whoever can open a browser's storage** can read a ranking that wasn't locked in there, until its owner signs out on that device. A session's ending doesn't erase it, and nor does being disabled. The app shows it to nobody else.

## Where the secrecy of a yes stops
- **Someone can learn of a yes by saying yes and then parting.** If their partner had said it, they become a team, and both are mailed about it. If not, they learn that too, and can take their own yes back unseen.
- **Whoever can read the server's files or its log** can see who has said yes.
- **Colleagues may guess who has teamed up with whom,** since both drop out of the suggestions at the same moment.

## The code
- src/ is the server. Start with state.stet, rules.stet and access.stet. Each of rounds, entries, suggestions, trials, partners, teams and desk exports one feature, and has its scenes in a .tests file.
- share/ has the counting and the types that both sides use, and typed.stet, which fits typed text into a sentence.
- site/ is the page. It uses Stet's look, sortable, data_table, range_slider, drafts, dialog, menus, toasts, avatar and icons. The crossing strands (site/src/braid.stet) are drawn by hand, since Stet has no part for charts. The questions before disabling and before answering an offer are `AlertDialog`s, since `dialog.confirm` can't draw an address or follow a change. site/catalogs/en.json rewords three of Stet's messages, so that the text they quote comes last.

## Putting it online
Stet's pages are experimental, and `stet doc KNOWN.pages` lists their known bugs.

For a hosting service, run `stet release --verify --target x86_64-linux-gnu` and then `stet deploy docker`, which adds a Dockerfile and out/backup. Ship everything in out/, and give it these settings. `stet doc DEPLOY BACKUPS` has the rest.
- HOST=0.0.0.0 serves other machines, and PORT is 8080 by default. HOSTS lists the names that people call it by, separated by commas, such as notes.example.com or a router's nas.lan or nas.fritz.box. The server refuses any other, apart from an address or a local name such as localhost.
- STET_BEHIND_PROXY=https says that a proxy in front of it handles TLS. With no proxy, as on a local network, set it to `none`. Passwords and cookies then travel unencrypted.
- DATA is the folder that it saves in, which has to be on a disk that lasts. After the first start, set DATA_THERE=1, so that it won't start empty if that disk is missing. Back it up with `out/backup --from FOLDER --to NEW_FOLDER`, and never with cp.
- ADMIN_EMAIL and ADMIN_PASSWORD add an admin. Use an address that's yours, since its mail can reset the password. If no admin can sign in, a new address adds another.
- SMTP is the mail relay's HOST:PORT, and SMTP_LOGIN is user:password@HOST if it needs a login. MAIL_FROM is the sender's address, and SITE_URL is where a mail's links lead.
