# Towerline

Towerline is a web app for a broker who is insuring a large building. The cover is a *tower* of *layers*. Each layer is a band of loss between two amounts, and several insurers each take a share of it. Insurers send sealed quotes, and at closing each layer is filled from the cheapest. The broker then sees the gaps that are left, and who would pay for any loss.

## Fill your first tower

Start the server from this folder, with no data/ folder there yet. You need Stet, and Node 22.15 or later.

    ADMIN_EMAIL=bea@example.com ADMIN_PASSWORD=a-long-password stet run

1. **Sign in.** Once it prints `ready`, open http://127.0.0.1:8080 and sign in with that address and password. You're an admin, who can act as a broker.
2. **Add three insurers.** Under People, invite Ace at ace@example.com, Bolt at bolt@example.com and Cove at cove@example.com. No mail is sent. The server prints each one instead, so search its output for `/reset#` to find their three links.
3. **Give each a password.** Open Ace's link in a private window, so that you stay signed in as the broker. Enter a password such as `a-password`, press "Set password" and "Sign in with it", and sign in as ace@example.com. Do the same for Bolt and Cove.
4. **Set out the tower.** As the broker, go to Placements, press "New placement", name the property Mill and press "Create draft". Press "Set out the layers" and "Add a layer", enter 1m under From and 11m under To, and press "Save layers". The first 1m of any loss is then the deductible.
5. **Ask for quotes.** Find and choose Ace, Bolt and Cove under Insurers, and press "Open for quotes".
6. **Quote.** In the private window, sign in as each insurer in turn. Open the Mill, press "Quote", enter their row of this table and press "Send quote". A price is for 100% of the layer.

   | Insurer | Price | Share you'd take (%) | Smallest share (%) |
   |-|-|-|-|
   | Ace | 500k | 60 | 0 |
   | Bolt | 600k | 50 | 45 |
   | Cove | 700k | 25 | 0 |

7. **Close.** As the broker, press "Close now" and "Close and fill the tower". Ace is signed for 60% and Cove for 25%, and Bolt is "Passed over, only 40% left". The cover placed is $8,500,000, the gap is $1,500,000 and the premium is $475,000.
8. **Try a loss.** Press "Try a loss" and enter 5m. Ace pays $2,400,000 and Cove $1,000,000. The other $1,600,000 is uninsured: $1,000,000 in the deductible, and $600,000 in the gap.

From there you can download the signed lines, or open a further round to fill the gap. In any round you can give a layer a *cap*, which is the highest price that you'll sign. A signed insurer can try a loss too, and sees just what they would pay. NOTES.md has the rest of the rules.

You can type an amount in full, or as 750k, 2.5m or 1bn. A comma only separates thousands, so 1,250m is 1,250,000,000, and 0,750m is refused.

## Limits
- A further round is refused, without saying who, if a chosen insurer has since been deleted or disabled.
- With a tiny cap, a broker can read every quote at closing and sign none.
- A draft can be opened while a cap is unsaved, and then doesn't have it.
- A broker isn't told that an insurer's link has expired, and a deferred invitation can arrive after its round is over.
- Two insurers' names can look alike without being the same, as with a Cyrillic "а", and neither is then shown with an address. A name can also imitate an address with a sign such as "＠".
- Nobody can rename or delete an account once it has been accepted.
- Quotes aren't encrypted, so whoever can read the server's data folder can read them.

## What's proved
`stet prove` shows that these hold for every input. The proofs stop short of the screen.

- **Filling.** A round's quotes are taken cheapest first, and the earlier of two at one price. Each is trimmed to what's left, and gets nothing if that's below its minimum or its price is above the cap. No layer goes beyond 100%. Within the cap, no gap is left that one of the round's quotes would have taken.
- **Closing.** Every quote that stood in a closed round counts once, and no other does. A signed line never changes.
- **Losses and gaps.** The payments plus the uninsured part equal the loss exactly. Each insurer pays its share of each layer to within a cent, and never more than the most that was worked out for it. Given their shares, an insurer's own trial is within a cent of the broker's on each layer. Every gap is listed once, and the cover placed plus the gaps is the whole tower above its deductible.
- **Quoting.** An invited insurer can send or withdraw a quote for a layer that their round offers, before its deadline, from a screen that's up to date. Its share has to be open, and its price above zero and within the layer's limit. Such a quote is always saved as it was sent, and any other is refused.
- **Secrets.** An insurer's invitations, and the answers to their quotes, tell them nothing of caps, other insurers or others' rounds. The exceptions are their own signed shares and the open shares that they're offered, which may show what one rival took. A broker's list and placement tell them nothing of another broker's, or of the terms in a round that's open or canceled.
- **Changes.** Only its broker changes a placement, apart from its closing at the deadline, and only its insurer changes a quote. Only an insurer whose account works is invited, and a late choice for a draft never changes a placement that has opened. Once a round is open, its layers and caps are fixed and nobody is dropped from it. Only an admin can rename, disable, enable or delete another's account, or give a role.
- **Labels.** No two insurers who are labeled together get exactly the same label, and a label with an "@" ends in that insurer's own address.

The proofs trust Stet's store and sign-in. Filling a layer, settling a loss and listing the gaps are proved never to panic. The other proofs say nothing of a call that panics, and some assume that adding up totals or making a list gives an answer. Rows that another release saved are outside the proofs, so the server checks at a start that they agree with one another, though it doesn't work their shares out again.

## What's only tested
`stet test --scripts` runs the tests, which need Chromium. The example above is one of them.

- Everything on the page is only tested. That includes reading typed amounts, the drawing, the premiums, the spreadsheet, the search for insurers, and adding up an insurer's lines for their trial. Layout is only measured in Chromium.
- Tests check that a broker's or an admin's changes are accepted and saved as asked, that closing uses the cap which the broker set, and that a round closes at its deadline. Some compare generated steps with a plain model.
- Tests check who gets an odd cent, who wins a tie to the millisecond, which insurers' labels have an address, and that the most an insurer could pay in all isn't too high.
- Tests check that no other request, and no mail, gives a secret away, apart from what Delete tells an admin (see NOTES.md). Nothing covers how long a reply takes.
- Tests also cover lost replies, races at closing, crashes, and starting on older data.

## Where things are
- share/ has the arithmetic and the types that both sides use. The proofs about losses and gaps are there.
- src/ is the server. Start at state.stet for the tables, rules.stet for how they may change, validity.stet for how their rows agree, and access.stet for who may see what. filling.stet fills a layer, and secrecy.stet proves the secrets.
- site/ is the page, which starts in site/src/app.stet.

The page uses Stet's look, data tables, dialogs, drafts, tabs, toasts, tooltips and MultiSelect. The tower is drawn by hand, since there's no part for charts. It has no menus, as no screen has more than two actions. An insurer's trial isn't in a tab, since moving their layers into one would close a quote that they're typing.

## Putting it online
For a hosting service, run `stet release --verify --target x86_64-linux-gnu` and then `stet deploy docker`, which adds a Dockerfile and out/backup. Ship everything in out/, and give it these settings. `stet doc DEPLOY BACKUPS` has the rest.
- HOST=0.0.0.0 serves other machines, and PORT is 8080 by default. HOSTS lists the names that people call it by, separated by commas, such as notes.example.com or a router's nas.lan or nas.fritz.box. The server refuses any other, apart from an address or a local name such as localhost.
- STET_BEHIND_PROXY=https says that a proxy in front of it handles TLS. With no proxy, as on a local network, set it to `none`. Passwords and cookies then travel unencrypted.
- DATA is the folder that it saves in, which has to be on a disk that lasts. After the first start, set DATA_THERE=1, so that it won't start empty if that disk is missing. Back it up with `out/backup --from FOLDER --to NEW_FOLDER`, and never with cp.
- ADMIN_EMAIL and ADMIN_PASSWORD add an admin, without whom there's no broker. Use an address that's yours, since its mail can reset the password. If no admin can sign in, a new address adds another.
- SMTP is the mail relay's HOST:PORT, and SMTP_LOGIN is user:password@HOST if it needs a login. MAIL_FROM is the sender's address, and SITE_URL is where a mail's links lead. To have mail printed, as `stet run` does, set SMTP=log.

**Back up before you upgrade** from a release that had no further rounds. Each of its placements opens as one round with no caps, but once this release has saved a placement or a quote, an earlier one won't start on the data. Going back then takes that backup, and loses what has been saved since.
