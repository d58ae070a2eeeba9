# Call for Missing Talks

A call for proposals that shows speakers which topics are still short. Each speaker may send three proposals but can give only one talk, so the app matches speakers to openings, and advertises just the topics on which one more speaker would fill another. Chairs rate the proposals, see a suggested program, and are warned before they accept a talk that would leave a gap elsewhere. NOTES.md has the rules.

## Starting it
It's written in Stet, and its tests and `stet run --watch` need Node 22.15 or later.

    ADMIN_EMAIL=you@example.com ADMIN_PASSWORD=a-long-password stet run --watch

Open http://127.0.0.1:8081, sign in, and list your topics under Setup. Speakers join by themselves, with a mailed code, which `stet run` prints. Admins appoint chairs under People, and can demote or disable each other. With no settings the server still starts, but has no chair.

    stet prove --thorough
    stet test --thorough --scripts    # the scripts need Python and Chromium

## What's proved
For any speakers and openings, whenever the matching returns an answer (src/matching.stet):
- It gives each speaker one talk at most, on a topic that they offered, and overfills no topic.
- No other lineup fills more openings.
- It calls a topic short exactly when one more speaker on that topic would fill another opening.

For every change that the server can save (src/state.stet), taking the word of Stet's store:
- Nobody has two accepted talks, and no topic has more talks than it wants.
- Nobody has more than three proposals, and each one's topic exists.
- Only its speaker writes or withdraws a proposal. None is submitted or reworded after the deadline, or reworded while it's accepted or declined.
- Only a chair decides on a proposal, or changes the topics or the conference's details.

Proposals, ratings and biographies are private rows. The compiler checks that only the rules and three functions in src/access.stet look inside them, and the one for speakers is proved to open just their own.

## What's only tested
- Turning the saved proposals into the matching's input, and its answers into what the pages show. That includes each topic's "room for" number, the suggestions and the warning of a gap. They're compared with trying every possible program on small calls, and test/large_call.py checks the short topics and the total for 900 proposals on the built server.
- That the matching always finishes.
- That no reply shows a speaker or a visitor someone else's words, or a rating.
- That a chair accepts only the words that they were shown, and that the calls which should succeed do.
- Ratings, mail, accounts, the download and all the screens.

The figures are worked out afresh for each request. With 6,000 proposals for 300 openings, that took about 55 ms for the public page and 110 ms for the chairs' list.

## Reading it
Start with src/rows.stet and src/state.stet, for what's saved and its rules. src/forecast.stet puts the proposals to src/matching.stet, and src/board.stet makes the public page's figures from that. The screens are in site/src/. `fill_harbor_conf()` gives a test or `stet eval src/main.stet` a lifelike call to look at.

The page uses Stet's look, data_table, dialog, menus, toasts, relative_time, avatar and icons. It leaves out sortable, since the public page orders topics by need, and tabs, since each screen has an address of its own. The seats are drawn by hand, as there's no part for charts.

## Putting it online
Stet's pages are experimental, and `stet doc KNOWN.pages` lists their known bugs.

For a hosting service, run `stet release --verify --target x86_64-linux-gnu` and then `stet deploy docker`, which adds a Dockerfile and out/backup. Ship everything in out/, and give it these settings. `stet doc DEPLOY BACKUPS` has the rest.
- HOST=0.0.0.0 serves other machines, and PORT is 8080 by default. HOSTS lists the names that people call it by, separated by commas, such as notes.example.com or a router's nas.lan or nas.fritz.box. The server refuses any other, apart from an address or a local name such as localhost.
- STET_BEHIND_PROXY=https says that a proxy in front of it handles TLS. With no proxy, as on a local network, set it to `none`. Passwords and cookies then travel unencrypted.
- DATA is the folder that it saves in, which has to be on a disk that lasts. After the first start, set DATA_THERE=1, so that it won't start empty if that disk is missing. Back it up with `out/backup --from FOLDER --to NEW_FOLDER`, and never with cp.
- ADMIN_EMAIL and ADMIN_PASSWORD add an admin. Use an address that's yours, since its mail can reset the password. If no admin can sign in, a new address adds another.
- SMTP is the mail relay's HOST:PORT, and SMTP_LOGIN is user:password@HOST if it needs a login. MAIL_FROM is the sender's address, and SITE_URL is where a mail's links lead.
