# Towerline

A web app for filling a tower of insurance. A broker sets out the layers and invites insurers, who each send sealed quotes. At closing, each layer is filled from its cheapest quotes. The broker then sees the tower with its gaps, and can try any loss to see who would pay. NOTES.md has the rules and the open questions.

## Starting it

    ADMIN_EMAIL=you@example.com ADMIN_PASSWORD=… stet run --watch

Open http://127.0.0.1:8081 and sign in as that admin, who can act as a broker, and can add brokers and insurers under People. Anyone who creates their own account is an insurer, so without those two settings the server starts but has no broker. With no mail settings, mail is printed. An admin can demote or disable any other admin.

`stet prove` checks the proofs, and `stet test --scripts` runs the tests. They need Node 22.15 or later, and Chromium.

## What's proved
- **Filling** (src/filling.stet). Given a layer's quotes, each is considered once, cheapest first. It's trimmed to what's left, and gets nothing if that's below its minimum. No layer goes beyond 100%, no gap is left that an insurer offered to take on top of the shares signed, and nobody gets a share that a cheaper insurer offered to take. Collecting the right quotes at closing is only tested.
- **Losses** (share/loss.stet). For any loss, what the insurers pay plus the uninsured parts equals the loss exactly. Each insurer pays its signed share of each layer's part, to within a cent. How the uninsured part outside the layers is divided among its headings is only tested.
- **Sealed quotes** (src/secrecy.stet). Changing, adding or removing someone else's sealed quote makes no difference to an insurer's invitations, and changing a quote's terms makes none to the broker's overview. The compiler checks that only four functions can look inside a saved quote or tower. That an insurer gets only their own share from a filled tower, and that no write gives a quote away, is only tested.
- **Every change to the data** (src/state.stet). Only its broker changes a placement, apart from its closing at the deadline. Once it's open, its details and layers are fixed, and no insurer is dropped. A quote is only changed by its invited insurer, before the deadline. A tower is saved once, at closing, and never changes. That the right changes are accepted is only tested.

Types refuse layers that overlap, a minimum above its share, and a layer that's over 100%, whenever one is built or read.

## What's only tested
Everything on the page, including the drawing, the premiums, the list of gaps and the spreadsheet, is compared with answers that were worked out by hand. Tests also cover who may call each route, reading typed amounts, mail, closing on time, stale screens, lost replies, races at closing, and crashes.

Quotes are sealed by the app, and aren't encrypted. Whoever can read the server's data folder can read them.

## Where things are
- share/ has the arithmetic and the types that both sides use.
- src/ is the server. Start at state.stet, for the data and its rules, and access.stet, for who may see what.
- site/ is the page, which starts in site/src/app.stet.

The page uses Stet's look, data tables, dialogs, tabs, toasts, tooltips and MultiSelect. The tower is drawn by hand, since there's no part for charts. The menus part is left out, as no screen has more than two actions to offer.

## Putting it online
For a hosting service, run `stet release --verify --target x86_64-linux-gnu` and then `stet deploy docker`, which adds a Dockerfile and out/backup. Ship everything in out/, and give it these settings. `stet doc DEPLOY BACKUPS` has the rest.
- HOST=0.0.0.0 serves other machines, and PORT is 8080 by default. HOSTS lists the names that people call it by, separated by commas, such as notes.example.com or a router's nas.lan or nas.fritz.box. The server refuses any other, apart from an address or a local name such as localhost.
- STET_BEHIND_PROXY=https says that a proxy in front of it handles TLS. With no proxy, as on a local network, set it to `none`. Passwords and cookies then travel unencrypted.
- DATA is the folder that it saves in, which has to be on a disk that lasts. After the first start, set DATA_THERE=1, so that it won't start empty if that disk is missing. Back it up with `out/backup --from FOLDER --to NEW_FOLDER`, and never with cp.
- ADMIN_EMAIL and ADMIN_PASSWORD add an admin. Use an address that's yours, since its mail can reset the password. If no admin can sign in, a new address adds another.
- SMTP is the mail relay's HOST:PORT, and SMTP_LOGIN is user:password@HOST if it needs a login. MAIL_FROM is the sender's address, and SITE_URL is where a mail's links lead.
