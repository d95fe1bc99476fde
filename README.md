# Towerline

A web app for filling a tower of insurance. A broker sets out the layers and invites insurers, who each send sealed quotes. At closing, each layer is filled from its cheapest quotes, up to any cap that the broker has put on its price. The broker then sees the tower with its gaps, can try any loss to see who would pay, and can open further rounds to fill what's left. An insurer who is signed can try a loss too, and sees just what they would pay. NOTES.md has the rules and the open questions.

## Starting it

    ADMIN_EMAIL=you@example.com ADMIN_PASSWORD=… stet run --watch

Open http://127.0.0.1:8081 and sign in as that admin, who can act as a broker, and can add brokers and insurers under People. Anyone who creates their own account is an insurer, so without those two settings the server starts but has no broker. With no mail settings, mail is printed. Only an admin can disable, enable, rename or delete an account, and they can demote or disable any other admin.

An amount can be typed in full, or as 750k, 2.5m or 1bn. A comma only ever separates thousands, so 1,250m is 1,250,000,000, and one and a quarter million is 1.25m. An amount that starts with 0 and has a comma, such as 0,750m, is refused.

`stet prove` checks the proofs, and `stet test --scripts` runs the tests. They need Node 22.15 or later, and Chromium.

## What's proved
- **Filling** (src/filling.stet). Given a layer's quotes in a round, each is considered once, cheapest first, and the earlier of two at one price. It's trimmed to what's left of the open share, and gets nothing if that's below its minimum or if its price is above the cap. No layer goes beyond 100% over all its rounds. Within the cap, no gap is left that an insurer offered to take on top of the shares signed, and nobody gets a share that a cheaper insurer offered to take. Who wins a tie to the millisecond is only tested.
- **Closing** (src/validity.stet). Whichever route or job saves a tower, it has its placement's layers, and each gains its lines by that rule. They're just the quotes that stood on it in the closed rounds, once each, so none is from an open or a canceled round. No signed line is above the cap that's saved for its round. A placement has a tower just if its first round has closed. A saved quote names the insurer who sent it, nobody is on a round's panel twice, and only the latest round can be open. That closing is started at the deadline is only tested.
- **Losses** (share/loss.stet). For any loss, what the insurers pay plus the uninsured parts equals the loss exactly. Each insurer pays its signed share of each layer's part, to within a cent, with its lines on that layer as one share. The deductible, the gaps, the room between layers and the part above the tower each get their own part of it. No loss costs an insurer more than the most that's worked out for them, which for one layer is within a cent of their share of the limit. That their total is no higher than it need be is only tested, and so is the adding up on their own screen. Who gets an odd cent is only tested.
- **An insurer's trial** (share/own_loss.stet). Given the layers and an insurer's share of each, they pay that share of each layer's part of a loss, to the nearest cent. Those amounts add up to their total, and neither they nor the total is above the most that's worked out for them. On each layer, the broker's trial has the same amount if the share comes to whole cents, and otherwise is at most a cent from it. NOTES.md says why. Adding up their lines into those shares, who is offered a trial, and that it saves nothing, are only tested.
- **Gaps** (share/cover.stet). Every unsigned share and all room between layers is listed once, with its amount to within a cent, and nothing else is. The cover placed plus the gaps is exactly the tower above its deductible. The share placed is rounded down, so it isn't 100% while a cent is uninsured.
- **Labels** (src/labels.stet). Given a panel's names and addresses, no two insurers get the same label, and each label is that insurer's name or ends in their address. That takes it on trust that no two accounts have one address, and that an address has no space. Just who gets an address, that the insurers of all rounds are labeled together, and that each screen shows the labels, are only tested.
- **Secrets** (src/secrecy.stet). These cover refusals as well as replies.
  - An insurer's invitations, and the answer when they send or withdraw a quote, depend only on the details and layers of the placements that were opened to them, those brokers' names, and their own rounds. Of each such round, that's its stage, which layers it offers, their own quotes and signed shares, and a layer's open share while it's on offer. So they tell nothing more of caps, of anyone else's quote, of the panel, of other rounds or of a round's number.
  - A broker's list, overview and filled tower depend only on their own placements, their insurers' names, who has quoted on which layer, and the towers of those that have closed. So they tell nothing of an open or canceled round's terms, or of another broker's placements. The same goes for their panel's labels, which also depend on the accounts that any broker may list.
  - The proofs stop at those seven exports, and at the function that an eighth gets the labels from. That no other gives a secret away, and that no mail tells of a cap or of another round, is only tested, and Delete does tell an admin that an account which hasn't been accepted is on some panel. Nothing covers how long a reply takes.
- **Quoting and layers** (src/quoting.stet, src/placements.stet). An invited insurer's quote is accepted just if its round offers that layer, and it's in time, from a screen that's up to date, for at most the open share, and priced above zero and within the layer's limit. It's saved as typed, and keeps its time if it's unchanged. One that's withdrawn in time, from a screen that's up to date, is gone. An invitation shows each of its insurer's rounds, with the quotes and shares that are saved for them and what's open, and a broker is sent the tower that was saved. The check on a draft's layers refuses them just if they overlap or are over 20. A further round never offers a layer that's full. That a broker's changes, caps included, are accepted and saved as asked is only tested.
- **Accounts** (src/access.stet, src/state.stet). Nobody but an admin changes or removes the name that's saved for someone else. Only an admin gets the permission that it takes to give a role, or to disable, enable or delete an account, and the compiler checks that no route gets one in another way, except to mail an invitation. That mailing one again changes nothing else, and that an admin's changes go through, are only tested.
- **Every change to the data** (src/state.stet). Only its broker changes a placement, apart from its closing at the deadline. Only an insurer whose account works is ever invited. Once it's open, its details and layers are fixed. So are a round's layers and caps, and none of its insurers is dropped. A round is only added to a closed placement that has none open. A quote is only changed by an insurer who is invited to its round, before the deadline. A tower only changes as a round closes, and keeps every line that it had.

The proofs take the store and sign-in on trust, and assume that adding up the totals of a loss, of an insurer's trial or of the gaps, or summing up a broker's placements, gives an answer. Only `fill`, `settle` and `cover_of` are proved never to panic, and the other proofs say nothing of a call that does.

The compiler checks that only five functions, the rules and the invariants can look inside a saved quote or tower, that the mail about a placement uses none of them, and that no export outside src/closing.stet can reach `close`, even to try it on a copy of the data.

## What's checked at run time
- Types refuse layers that overlap, a cap of 0, a minimum above its share, a signed share outside its quote, and a layer that's over 100%, whenever one is built or read.
- Rows that another build saved are outside the proofs, so `State.invariants` tests them at a start, and the server won't start if they don't agree as under Closing. It doesn't work an old tower's shares out again.

## What's only tested
Everything on the page, including the drawing, the premiums, what's said of each quote and the spreadsheet, is compared with answers that were worked out by hand. src/model.tests plays generated steps, from inviting to closing further rounds and an insurer's trial, against a plain model. Tests also cover who may call each route, the mark on a disabled insurer, reading typed amounts, mail, closing on time, stale screens, unsaved forms, lost replies, races at closing, crashes, and starting on a store from before rounds, which is in test/before_rounds.

Quotes are sealed by the app, and aren't encrypted. Whoever can read the server's data folder can read them.

## Where things are
- share/ has the arithmetic and the types that both sides use.
- src/ is the server. Start at state.stet, for the data and its rules, validity.stet, for how the rows agree, and access.stet, for who may see what.
- site/ is the page, which starts in site/src/app.stet.

The page uses Stet's look, data tables, dialogs, drafts, tabs, toasts, tooltips and MultiSelect. The tower is drawn by hand, since there's no part for charts. The menus part is left out, as no screen has more than two actions to offer. An insurer's trial unfolds above their layers and isn't a tab, since moving the layers into a tab when their first line is signed would close a quote that they're typing.

## Putting it online
For a hosting service, run `stet release --verify --target x86_64-linux-gnu` and then `stet deploy docker`, which adds a Dockerfile and out/backup. Ship everything in out/, and give it these settings. `stet doc DEPLOY BACKUPS` has the rest.
- HOST=0.0.0.0 serves other machines, and PORT is 8080 by default. HOSTS lists the names that people call it by, separated by commas, such as notes.example.com or a router's nas.lan or nas.fritz.box. The server refuses any other, apart from an address or a local name such as localhost.
- STET_BEHIND_PROXY=https says that a proxy in front of it handles TLS. With no proxy, as on a local network, set it to `none`. Passwords and cookies then travel unencrypted.
- DATA is the folder that it saves in, which has to be on a disk that lasts. After the first start, set DATA_THERE=1, so that it won't start empty if that disk is missing. Back it up with `out/backup --from FOLDER --to NEW_FOLDER`, and never with cp.
- ADMIN_EMAIL and ADMIN_PASSWORD add an admin. Use an address that's yours, since its mail can reset the password. If no admin can sign in, a new address adds another.
- SMTP is the mail relay's HOST:PORT, and SMTP_LOGIN is user:password@HOST if it needs a login. MAIL_FROM is the sender's address, and SITE_URL is where a mail's links lead.

**Back up before you upgrade** from a release that had no further rounds. Each of its placements opens as one round with no caps, but once this release has saved a placement or a quote, an earlier one won't start on the data. Going back then takes that backup, and loses what has been saved since.
