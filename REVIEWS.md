# Reviews

## 2027-01-09, of a1f304b
No wrong share, wrong payment, lost data or leaked quote was found. There are three smaller bugs.

### What was tried
- **The built server.** 301 placements of random quotes were filled just as a separate model filled them. The largest had 20 layers, 40 insurers, 10 rounds and caps. Strangers, repeated calls, values out of range, 16 callers at once, and a kill that lasted past a deadline were all handled rightly.
- **The built page, in Chromium.** 208 losses on a tower of 1,000bn were checked against exact arithmetic, in both the broker's trial and an insurer's. The largest placement above has 4,600 rows, and takes about 10 s to draw for its broker and 0.3 s for an insurer.
- **Scenes.** These tried two tabs on one quote or one set of layers, reloading half-typed caps, slow and dropped connections, a shared browser, a change of the clocks, odd amounts, odd names in mail and in the spreadsheet, and windows from 390 to 1,920 wide.

### Bugs, worst first
1. **Choosing an insurer on a screen that still says "Draft" can invite them to an open placement, for good.**
   - *Input:* on a connection that delays requests by 5 s (`:late_request(5s)`), Bea presses "Open for quotes" on a draft, and then chooses Dune under "Insurers to invite". Or she opens it from her phone while her laptop is offline, chooses Dune on the laptop 3 s later, and it reconnects 3 s after that. Both times, the screen says "Draft. Only you can see this." as she chooses.
   - *Right answer:* Dune isn't invited. NOTES.md says "Once it's open, choosing them does nothing until Invite is pressed", and an invitation can't be taken back.
   - *What it did:* Dune was put on the open panel, was mailed, and had the placement among their invitations. Invite was never pressed, and Bea got no warning.
2. **An insurer's figures break in the middle of the number.**
   - *Input:* in CAD, Ace is signed for 45% of a layer from 1m to 51m, and opens the placement in a window 1,024 wide. Or in USD, Ace is signed for 49.46% of a layer from 1m to 251m, and opens it on a phone 390 wide.
   - *Right answer:* "Most you'd pay" reads CA$22,500,000 or $123,650,000, in one piece. It's the figure that an insurer relies on most.
   - *What it did:* it showed "CA$22,500,00" or "$123,650,00", with the last "0" alone on the next line. "Your premium" and "Price for 100%" break too, as in "CA$562,500.1" over "1".
3. **The broker's table of quotes cuts off a long price, however wide the window is.**
   - *Input:* in CAD, Ace quotes 1,250,000.25 and Bolt 1,250,000.75 for one layer. Bea closes, and reads "How each layer was filled" at 1,024 or 1,920 wide.
   - *Right answer:* each price is whole. It decides who is signed first, and no other screen of hers has it, nor does the spreadsheet.
   - *What it did:* both read "CA$1,250,000…", and pointing showed no more. 12,750,000.50 reads "CA$12,750,00…". That same price fits in USD.

### For the owner to decide
Each of these was seen. README.md or NOTES.md allows it, but it could hurt someone.
- **Two insurers can have labels that look exactly alike.** Someone who joins as "ace" plus a zero-width space, or as "аce" with a Cyrillic а, gets no address beside the real "ace". Once they're on the panel, Bea can't tell whose line is whose, and nor can the client from the spreadsheet. The name "Uninsured gap" is accepted too, and is what the spreadsheet calls a gap.
- **Nobody can correct the name on an account that has been accepted,** not even an admin or its owner. An admin has no Rename, and inviting the address again is refused. So one broker's typing slip stays on every broker's results. README.md said that an admin can rename an account, and now says which.
- **A disabled insurer's quote is still signed.** Bolt was disabled before closing and got 60% of the Primary, and the result doesn't say that Bolt is disabled. Bolt can't sign in to withdraw, and Bea can only avoid it by canceling the whole round.
- **Nobody can read the towers of a broker who has left and been disabled,** not even an admin. Each insurer then sees their own lines, and nobody sees the whole.
- **The two trials can differ by a cent on an ordinary loss,** where the ticket asks for the same amounts. With 12.5% and 87.5% of a layer that starts at $1m, a loss of $2,000,001 costs the larger share $875,000.87 on the broker's screen, and $875,000.88 on their own. So the two insurers' own figures add up to a cent more than falls in the layer. This is the open question in NOTES.md.
- **An insurer can learn a rival's share by being trimmed.** Ace offered 100% and was signed for 37.5%, which gave away Bolt's 62.5%.
- **An insurer can hold off "Close now".** A new quote between Bea's being asked and her answer got the closing refused, and an insurer can do that again and again until the deadline.

## 2027-01-09, a second review, of 0b0e0f5
This one looked where the first didn't. Again, no wrong share, wrong payment, lost data or leaked quote was found. A stranger can pass for a known insurer, and there are three small bugs. The first review's three are still open.

### What was tried
- **Accounts and mail, on the built server with a mail relay.** Joining at an invited address, odd addresses, an ADMIN_EMAIL that already has an account, and a relay that defers or refuses one recipient. The others' mail still went at once.
- **The data folder.** With its journal cut short, changed by one bit or missing, the server refused to start, as did a second server on the same folder. out/backup wasn't tried.
- **Long use.** With 2,000 closed placements, about 96,000 quotes and 3,000 accounts, the lists and People each came up in under 2 s, and the server restarted in 0.4 s.
- **The built page, by mouse and keyboard in Chromium.** Sorting and searching the list, double clicks under People, choosing insurers, typing a loss a key at a time, the slider, and odd names.
- **Scenes.** Shares typed in a German browser, a further round's form that's picked up a day later, unsaved layers that have since been changed elsewhere, a session that ends in mid-quote, and questions that are still open when the round ends.

### Bugs, worst first
1. **A stranger can be offered to a broker under another insurer's address, and be invited and signed as them.**
   - *Input:* Ace is ace@example.com. Eve creates an account at eve@example.org, with the name "Ace (ace@example.com)" followed by 79 em spaces (U+2003). On a draft, in a window 1,280 wide, Bea types "ace@example.com" under "Insurers to invite".
   - *Right answer:* Bea can see which account really has that address. Anyone can join under any name, so the address is all that she has to go by, and an invitation can't be taken back once the round is open.
   - *What it did:* it offered two rows that both read just "Ace (ace@example.com)". Eve's own address was out of sight to the right, as it also is at 390 and 1,024 wide. From 1,366 wide, it starts at the list's far edge. Bea chose the second row and opened the placement. Eve read it, quoted $1,000 and was signed for 100% of the Primary, and Ace was never invited. The open panel, the result and the spreadsheet all said "Ace (ace@example.com)", and none had Eve's address.
2. **The broker's trial breaks its totals in the middle of the number.** This is like the first review's second bug, but on the broker's screen, and in USD on a modest tower.
   - *Input:* Ace is signed for 45% of a layer from 1m to 11m, and Bolt for 33.33% of one from 11m to 61m. In a window 1,024 wide, Bea tries a loss of 21,345,678.
   - *Right answer:* "Insurers pay" reads $7,948,214.48 and "Uninsured" $13,397,463.52, each in one piece.
   - *What it did:* it showed "$7,948,214.4" over "8", and "$13,397,463." over "52". On a taller tower, "Whole loss" read "$212,345,67" over "8.91".
3. **In a window 1,024 wide, "Set out the layers" cuts off every saved amount of a million or more.**
   - *Input:* a draft has layers from 1m to 10m, 100m, 250m and 1bn, with a cap of 1,250,000 on the Primary. Bea goes back to its layers.
   - *Right answer:* she can read what she's about to save. The drawing beside the form has no caps.
   - *What it did:* 1m and 1bn both read "1,000,…", 10m read "10,00…" and the cap "1,250,…". On a phone 390 wide, amounts from 10m up are cut off. At 1,280 they all fit.
4. **A further round can be refused because of an insurer who is no longer shown in its form.**
   - *Input:* in "Open a further round", Bea chooses Dune, and Elm, who hasn't accepted their account. An admin then deletes Elm, and Bea presses "Open for quotes".
   - *Right answer:* it opens for Dune, who is the only one shown, or she's told whom to remove, as she is on a draft.
   - *What it did:* it showed just Dune, and said "Only an insurer can be invited." It did the same after a reload. If one of those chosen is disabled instead, she gets the same words, and nothing says which.

### For the owner to decide
Each of these was seen, and no rule forbids it.
- **A broker can read every sealed quote without signing any, and then choose the winner.** With a cap of $0.01, Bea closed and read Ace's $500,000 and Bolt's $600,000. She then opened round 2 for Bolt alone, who got 100% at $600,000. Ace saw only "Not signed", and the spreadsheet has no losing quote to show the client.
- **A broker isn't told that an insurer can't get in.** Elm's link to choose a password had expired when Bea opened a placement to them. Elm was mailed "You're invited to quote", but had no password, and "Forgot your password?" sent nothing. Bea saw "Waiting", as for anyone else, and People said just "invited".
- **An invitation can arrive after its round is over.** The relay deferred Ace's invitation once, and Bea then canceled. Ace got "Canceled" at once, and "You're invited to quote" five minutes later. It was the same when she closed early.
- **Enter in a search that finds nobody opens a further round.** With a layer and three insurers chosen, Bea mistyped a fourth as "dnue" and pressed Enter, which is also how a match is chosen. The round opened, with no cap and the suggested deadline. A cap can't be added then, nor the deadline brought forward.
- **A draft can be opened while a cap is still unsaved, with no warning.** Bea typed a cap, left by "Placements" without saving, and opened the draft, which then had no cap for good. Its layers screen still showed "500k" as unsaved, with a "Save layers" button.
