# Reviews

## 2027-01-09, of a1f304b
No wrong share, wrong payment, lost data or leaked quote was found. There are three smaller bugs.

### What was tried
- **The built server.** 301 placements of random quotes were filled just as a separate model filled them. The largest had 20 layers, 40 insurers, 10 rounds and caps. Strangers, repeated calls, values out of range, 16 callers at once, and a kill that lasted past a deadline were all handled rightly.
- **The built page, in Chromium.** 208 losses on a tower of 1,000bn were checked against exact arithmetic, in both the broker's trial and an insurer's. The largest placement above has 4,600 rows, and takes about 10 s to draw for its broker and 0.3 s for an insurer.
- **Scenes.** These tried two tabs on one quote or one set of layers, reloading half-typed caps, slow and dropped connections, a shared browser, a change of the clocks, odd amounts, odd names in mail and in the spreadsheet, and windows from 390 to 1,920 wide.

### Bugs, worst first
1. **Choosing an insurer on a screen that still says "Draft" can invite them to an open placement, for good.**
   - *Input:* on a connection that delays requests by 5 s (`:late_request(5s)`), Bea presses "Open for quotes" on a draft, and then chooses Dune under "Insurers to invite". Or she opens it from her phone while her laptop is offline, chooses Dune on the laptop 3 s later, and it reconnects 3 s after that. Both times, the screen says "Draft. Only you can see this." as she chooses.
   - *Right answer:* Dune isn't invited. NOTES.md says "Once it's open, choosing them does nothing until Invite is pressed", and an invitation can't be taken back.
   - *What it did:* Dune was put on the open panel, was mailed, and had the placement among their invitations. Invite was never pressed, and Bea got no warning.
2. **An insurer's figures break in the middle of the number.**
   - *Input:* in CAD, Ace is signed for 45% of a layer from 1m to 51m, and opens the placement in a window 1,024 wide. Or in USD, Ace is signed for 49.46% of a layer from 1m to 251m, and opens it on a phone 390 wide.
   - *Right answer:* "Most you'd pay" reads CA$22,500,000 or $123,650,000, in one piece. It's the figure that an insurer relies on most.
   - *What it did:* it showed "CA$22,500,00" or "$123,650,00", with the last "0" alone on the next line. "Your premium" and "Price for 100%" break too, as in "CA$562,500.1" over "1".
3. **The broker's table of quotes cuts off a long price, however wide the window is.**
   - *Input:* in CAD, Ace quotes 1,250,000.25 and Bolt 1,250,000.75 for one layer. Bea closes, and reads "How each layer was filled" at 1,024 or 1,920 wide.
   - *Right answer:* each price is whole. It decides who is signed first, and no other screen of hers has it, nor does the spreadsheet.
   - *What it did:* both read "CA$1,250,000…", and pointing showed no more. 12,750,000.50 reads "CA$12,750,00…". That same price fits in USD.

### For the owner to decide
Each of these was seen. README.md or NOTES.md allows it, but it could hurt someone.
- **Two insurers can have labels that look exactly alike.** Someone who joins as "ace" plus a zero-width space, or as "аce" with a Cyrillic а, gets no address beside the real "ace". Once they're on the panel, Bea can't tell whose line is whose, and nor can the client from the spreadsheet. The name "Uninsured gap" is accepted too, and is what the spreadsheet calls a gap.
- **Nobody can correct the name on an account that has been accepted,** not even an admin or its owner. An admin has no Rename, and inviting the address again is refused. So one broker's typing slip stays on every broker's results. README.md said that an admin can rename an account, and now says which.
- **A disabled insurer's quote is still signed.** Bolt was disabled before closing and got 60% of the Primary, and the result doesn't say that Bolt is disabled. Bolt can't sign in to withdraw, and Bea can only avoid it by canceling the whole round.
- **Nobody can read the towers of a broker who has left and been disabled,** not even an admin. Each insurer then sees their own lines, and nobody sees the whole.
- **The two trials can differ by a cent on an ordinary loss,** where the ticket asks for the same amounts. With 12.5% and 87.5% of a layer that starts at $1m, a loss of $2,000,001 costs the larger share $875,000.87 on the broker's screen, and $875,000.88 on their own. So the two insurers' own figures add up to a cent more than falls in the layer. This is the open question in NOTES.md.
- **An insurer can learn a rival's share by being trimmed.** Ace offered 100% and was signed for 37.5%, which gave away Bolt's 62.5%.
- **An insurer can hold off "Close now".** A new quote between Bea's being asked and her answer got the closing refused, and an insurer can do that again and again until the deadline.
