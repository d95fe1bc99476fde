# Towerline

A web app for filling a tower of insurance. A broker sets out the layers and invites insurers, who each send sealed quotes. At closing, each layer is filled from its cheapest quotes, up to any cap that the broker has put on its price. The broker then sees the tower with its gaps, can try any loss to see who would pay, and can open further rounds to fill what's left. An insurer who is signed can try a loss too, and sees just what they would pay. NOTES.md has the rules and the open questions.

## Starting it

    ADMIN_EMAIL=you@example.com ADMIN_PASSWORD=… stet run --watch

Open http://127.0.0.1:8081 and sign in as that admin, who can act as a broker, and can add brokers and insurers under People. Anyone who creates their own account is an insurer, so without those two settings the server starts but has no broker. With no mail settings, mail is printed. Only an admin can disable or enable an account, and they can demote or disable any other admin. They can also rename or delete an account until its invitation is accepted, and after that nobody can.

An amount can be typed in full, or as 750k, 2.5m or 1bn. A comma only ever separates thousands, so 1,250m is 1,250,000,000, and one and a quarter million is 1.25m. An amount that starts with 0 and has a comma, such as 0,750m, is refused.

`stet prove` checks the proofs, and `stet test --scripts` runs the tests. They need Node 22.15 or later, and Chromium.

## What's proved
The proofs stop short of the screen. Reading what someone types, and showing them the answers, are only tested.

- **Filling** (src/filling.stet). In a round, each of a layer's quotes is considered once, cheapest first, and the earlier of two at one price. It's trimmed to what's left, and gets nothing if that's below its minimum or if its price is above the cap. No layer goes beyond 100% over all its rounds. Within the cap, no gap is left that one of the round's quotes would have taken, and nobody gets a share that a cheaper quote would have taken. Who wins a tie to the millisecond is only tested.
- **Closing** (src/validity.stet). A placement has a tower once its first round has closed, and not before. The tower has the placement's layers, each filled by the rule above. Every quote that stood in a closed round counts once, for the insurer who sent it, and none counts from an open or a canceled round. No signed line is above the cap that was looked up for it. That this is the cap which the broker set for that layer is only tested, and so is that closing starts at the deadline.
- **Losses** (share/loss.stet). For any loss, what the insurers pay plus the uninsured parts equals the loss exactly. Each insurer pays its signed share of the part that falls in each layer, to within a cent, with its lines on that layer as one share. The deductible, the gaps, the room between layers and what's above the tower each get their own part. Who gets an odd cent is only tested.
- **The most that an insurer could pay** (share/loss.stet). No loss costs them more than this figure, on one layer or in all. For one layer, it's within a cent of their share of the limit. That the figure for all their layers isn't too high is only tested.
- **An insurer's trial** (share/own_loss.stet). Given their share of each layer, they pay that share of the part of a loss that falls in it, to the nearest cent. Those amounts add up to their total, and are never above the most that they could pay. On each layer, the broker's trial has the same amount if the share comes to whole cents, and otherwise is at most a cent from it. NOTES.md says why. Adding up their lines into those shares, who is offered a trial, and that it saves nothing, are only tested.
- **Gaps** (share/cover.stet). Every unsigned share and all room between layers is listed once, with its amount to within a cent, and nothing else is. The cover placed plus the gaps is exactly the tower above its deductible. The share placed is rounded down, so it isn't 100% while a cent is left in a gap.
- **Labels** (src/labels.stet). No two insurers on a panel get exactly the same label, and each label is that insurer's name or ends in their address. Any label that has an "@" ends in their own address. Names that only look alike get no address, so two labels can still look the same, as when a name has an invisible character or a Cyrillic "а", and a name can pass for an address by using a sign such as "＠". Which other insurers get an address, and that those of all rounds are labeled together, are only tested.
- **Secrets** (src/secrecy.stet). These cover refusals as well as replies.
  - An insurer's invitations, and the answer when they send or withdraw a quote, tell them only of the placements that were opened to them. Of each, they learn its details, its layers, its broker's name and their own rounds. Of each of those rounds, they learn its stage, the layers that it offers, their own quotes and signed shares, and what's open of a layer while it's on offer. They learn nothing else of caps, other quotes, the panel or other rounds. But a trimmed share or an open share does show how much others have taken, which may be one rival's exact share.
  - A broker's list, placement, panel and filled tower tell them only of their own placements, of the accounts that any broker may list, of who has quoted on which layer, and of the quotes in rounds that have closed. So they learn nothing of the terms in an open or a canceled round, or of another broker's placements.
  - That no other request gives a secret away, and that no mail tells of a cap or of another round, is only tested. Delete does tell an admin that an account which hasn't been accepted is on some panel. Nothing covers how long a reply takes.
- **Quoting** (src/quoting.stet). An invited insurer's quote is accepted if all of these hold, and otherwise refused: their round offers that layer, it's in time, their screen is up to date, the share is at most what's open, and the price is above zero and within the layer's limit. It's saved as it was sent, and keeps its time if it's unchanged. One that's withdrawn in time, from a screen that's up to date, is gone.
- **Results and layers** (src/quoting.stet, src/placements.stet, src/market.stet). An insurer who opens an invitation is sent each of their rounds, with their saved quotes and shares and what's open. A broker is sent the tower that was saved. The check on a draft's layers refuses any that overlap, or more than 20, and no others. A further round never offers a layer that's full. That a broker's changes are accepted and saved as asked is only tested, and so is whether a placement as a whole is called open, closed or canceled.
- **Choosing for a draft** (src/market.stet). The call that puts an insurer on a draft changes no placement that has been opened, and sends no mail about a placement, however late it comes. That a draft's screen makes just that call, and that the broker is told who was left out, are only tested.
- **Accounts** (src/access.stet, src/state.stet). Only an admin can change or remove someone else's name, give a role, or disable, enable or delete an account. A broker can add an insurer, by mailing them an invitation. That mailing one again changes nothing else, and that an admin's changes go through, are only tested.
- **Every change to the data** (src/state.stet, src/validity.stet). Only its broker changes a placement, apart from its closing at the deadline. Only an insurer whose account works is invited, and nobody is on a round's panel twice. Once a placement is open, its details and layers are fixed. So are a round's layers and caps, and none of its insurers is dropped. A round is only added to a closed placement that has none open. A quote is only changed by its own insurer, who is invited to its round, before the deadline. A tower only changes as a round closes, and keeps every line that it had.

The proofs take the store and sign-in on trust, including that no two accounts have one address, and that an address has no space. Filling a layer, settling a loss and listing the gaps are proved never to panic. The other proofs say nothing of a call that panics, and some assume that adding up totals, or making a broker's list, gives an answer.

The compiler also checks that only the few functions listed in src/main.stet can look inside a saved quote or tower, that the mail about a placement uses none of them, and that only src/closing.stet can call the code that unseals a round's quotes, even on a copy of the data.

## What's checked at run time
- Types refuse layers that overlap, a cap of 0, a minimum above its share, a signed share outside its quote, and a layer that's over 100%, whenever one is built or read.
- Rows that another build saved are outside the proofs, so `State.invariants` tests them at a start, and the server won't start if they don't agree as under Closing. It doesn't work an old tower's shares out again.

## What's only tested
Everything on the page, including the drawing, the premiums, what's said of each quote and the spreadsheet, is compared with answers that were worked out by hand. src/model.tests plays generated steps, from inviting to closing further rounds and an insurer's trial, against a plain model. Chromium measures that the largest amounts are whole on each screen, at eight widths from 390 to 1,920, and that an insurer's address is first and in sight wherever they're chosen, whatever their name. Tests also cover who may call each route, keys in the search for insurers, the mark on a disabled insurer, reading typed amounts, mail, closing on time, stale screens, unsaved forms, lost replies, races at closing, crashes, and starting on a store from before rounds, which is in test/before_rounds.

Quotes are sealed by the app, and aren't encrypted. Whoever can read the server's data folder can read them.

## Where things are
- share/ has the arithmetic and the types that both sides use.
- src/ is the server. Start at state.stet, for the data and its rules, validity.stet, for how the rows agree, and access.stet, for who may see what.
- site/ is the page, which starts in site/src/app.stet.

The page uses Stet's look, data tables, dialogs, drafts, tabs, toasts, tooltips and MultiSelect. The tower is drawn by hand, since there's no part for charts. The menus part is left out, as no screen has more than two actions to offer. An insurer's trial unfolds above their layers and isn't a tab, since moving the layers into a tab when their first line is signed would close a quote that they're typing.

## Putting it online
For a hosting service, run `stet release --verify --target x86_64-linux-gnu` and then `stet deploy docker`, which adds a Dockerfile and out/backup. Ship everything in out/, and give it these settings. `stet doc DEPLOY BACKUPS` has the rest.
- HOST=0.0.0.0 serves other machines, and PORT is 8080 by default. HOSTS lists the names that people call it by, separated by commas, such as notes.example.com or a router's nas.lan or nas.fritz.box. The server refuses any other, apart from an address or a local name such as localhost.
- STET_BEHIND_PROXY=https says that a proxy in front of it handles TLS. With no proxy, as on a local network, set it to `none`. Passwords and cookies then travel unencrypted.
- DATA is the folder that it saves in, which has to be on a disk that lasts. After the first start, set DATA_THERE=1, so that it won't start empty if that disk is missing. Back it up with `out/backup --from FOLDER --to NEW_FOLDER`, and never with cp.
- ADMIN_EMAIL and ADMIN_PASSWORD add an admin. Use an address that's yours, since its mail can reset the password. If no admin can sign in, a new address adds another.
- SMTP is the mail relay's HOST:PORT, and SMTP_LOGIN is user:password@HOST if it needs a login. MAIL_FROM is the sender's address, and SITE_URL is where a mail's links lead.

**Back up before you upgrade** from a release that had no further rounds. Each of its placements opens as one round with no caps, but once this release has saved a placement or a quote, an earlier one won't start on the data. Going back then takes that backup, and loses what has been saved since.
