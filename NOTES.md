# Notes

## Open questions
None.

## Rules that must always hold
### Who may see and do what
- A **broker** sets out placements, invites insurers to them, closes them and reads their results. Nobody else sees or changes a broker's placements, not even another broker or an admin. Nor can they tell who is on a panel, except that an admin may learn from Delete that an account which hasn't been accepted is on some panel.
- An **insurer** sees a placement only once a round of it has been opened and they're invited to that. They see its layers, their own quotes and what they were signed for. While their round is open, they see the open share of each layer that it offers.
- Beyond their own signed shares and the open shares that they're offered, insurers learn nothing of caps, of one another, or of a round that they weren't invited to. They're never sent a round's number.
- An **admin** is a broker who also gives out roles. Whoever joins by themselves is an insurer.
- Nobody but an admin can change the name or role of someone else's existing account, or disable, enable or delete it. Any other broker gets the same refusal whether or not the account is on a panel.
- No two insurers on a placement are ever given the same label, whichever rounds they're in.
- Whatever name someone gives, a broker who is choosing insurers sees that account's own address first, and whole.

### Quotes
- Insurers never see one another's quotes, or who else was invited, before or after closing. An insurer is always told their own signed share, even though a trimmed one shows how much went to others, which may be one rival's exact share.
- Nobody but its insurer sees a quote's terms before its round closes, or ever if that's canceled. Until closing, the broker sees only who has quoted on which layer.
- Only an insurer whose account works is ever invited. A draft that lists anyone else can't be opened until they're removed.
- Searching for an insurer or choosing one never opens a round, or invites anyone to an open one.
- Only an insurer who is invited to a round can send, change or withdraw a quote in it, only their own, and only before its deadline.
- A quote is for a layer that its round offers, and for at most the share that's open. It counts in no other round.
- A quote's smallest share is never more than the share that it offers.
- Once a round is open, what the insurers are quoting on doesn't change, nor do its caps, and nobody's invitation is taken back.

### Filling the tower
- Layers never overlap, so no part of a loss is insured twice.
- One round is open at a time. A further round needs a closed placement, and only offers layers that are below 100%.
- Each of a round's layers is filled from its cheapest quote upward, starting from its open share. Every quote that stands on it at closing counts once, and no other does.
- No quote above its cap is ever signed. One at the cap can be.
- A tie on price goes to the earlier quote. Changing a quote makes it a new one.
- A cheaper insurer is never trimmed to make room for a dearer one's minimum, even if that leaves a gap.
- All rounds together never fill a layer beyond 100%.
- Nobody is signed for more than they offered, or for less than their minimum. A share that would be trimmed below the minimum passes to the next quote.
- A round closes once, and a line that's signed never changes. Canceling a further round leaves the tower as it was.
- Every gap is listed, and the cover placed plus the gaps is the whole tower above its deductible.

### Losses
- For any loss, the payments plus the uninsured part equal that loss exactly.
- Each insurer pays its signed share of the part of the loss that falls in its layer, to within a cent. Its lines on one layer count as one share.
- No loss costs an insurer more than the most that they or the broker were shown.
- An insurer's trial never shows them paying more than their "Most you'd pay", and its layers' amounts add up to its total.
- An insurer's trial depends only on the layers and their own signed shares. On each layer it shows what the broker's does if their share comes to whole cents, and otherwise is at most a cent from it. Who gets an odd cent in the broker's trial depends on the other shares, so matching it would tell an insurer how the rest is split.
- Trying a loss saves nothing.

### Reading amounts
- On every screen, an amount can be read whole and in one piece, up to the largest allowed, in any currency and any window from 390 wide up. A wide table may scroll sideways.

## Other rules that a user would notice
- A tower has up to 20 layers. What's below the first is the deductible, and room between two layers counts as a gap.
- Amounts are in one currency for each placement, to the cent, up to 1,000bn. README.md says how they're typed. Shares go to 0.01%.
- A broker's unsaved details and layers are kept on their device, even through a sign-out, until they're saved, canceled or discarded. A quote that's being typed is never kept.
- An insurer has one quote for each layer in each round. Its price has to be above zero, and no more than the layer's limit. Its smallest share applies to the new line alone.
- A price is the premium for 100% of the layer. Each line earns its signed share of its own price.
- A cap is the highest price for 100% that the broker will sign, on one layer in one round. It's optional, and above zero. A dearer quote is accepted like any other, and the broker sees it marked "Above your cap", even if the layer was already full.
- Rounds are numbered from 1, and canceled ones count. A further round starts with no layer, cap or insurer chosen.
- While a further round is open, the broker's list shows the placement as taking quotes, and they can still use the result so far. The insurers that it counts as invited are those of the closed rounds.
- To an insurer, a placement is taking quotes while a round of theirs is open. Otherwise it's closed if any round of theirs has closed, and else canceled.
- A quote, an invitation, an extension or a cancellation from a screen that shows an earlier round is refused.
- Two quotes at the same price, sent in the same millisecond, go in the order that their insurers were invited.
- In the search for insurers, each one who is offered or chosen has their address, and up to two lines of their name under it. Either can be searched for. Enter there only ever chooses a match.
- An insurer is on a draft as soon as they're chosen, and is then shown by their label. Once it's open, choosing them does nothing until Invite is pressed.
- If a draft has opened by the time that a choice reaches the server, or the server can't be reached, that insurer is left out. A message says who wasn't invited and why, and stays until it's dismissed. A late choice of someone who has been invited anyway isn't refused.
- Insurers on one placement who have the same name are each shown to its broker with their address, as "Ace (ann@example.com)", and so is anyone whose name contains "@", whoever else is on it. That goes for the spreadsheet too. Case and any spaces at a name's ends don't count, and a run of spaces inside it counts as one. Names that only look alike get no address.
- Beside an address, any run of spaces in a name is shown as one, and so is a mark that overrides the direction of text.
- The drawing has a block for each line. On a desktop, one of 5% or more shows its share, and its insurer's number in the key below. A label may be cut short in a block, and is there in full in the key and on pointing.
- A disabled insurer's quotes still stand. On a draft or in an open round, the broker sees "Account disabled" beside them, for as long as that's so.
- A deadline is at most a year away. Until it passes, the broker can move it later, invite more insurers, close early or cancel.
- Closing early is refused if who has quoted on which layer has changed since the broker was asked. So an insurer who keeps sending and withdrawing can hold it off until the deadline.
- A round closes by itself at its deadline, or as soon after as the server is running.
- When the first round that an insurer was invited to is canceled, their mail and refusals call it "this request for quotes", whichever round it is. A later one of theirs is "this round".
- A canceled round's quotes are never opened, and a placement whose first round is canceled has no other. Only a draft can be deleted.
- A copy of a placement is a draft with its details, its layers, and its first round's caps and those of that round's insurers who can still be invited.
- After closing, an insurer isn't told why they were trimmed or passed over, or whether a layer has a gap, unless a further round offers it to them.
- A premium is rounded to the nearest cent. In a loss, odd cents go to the shares that lost the most by rounding down, and the gap counts as a share. An insurer's share of a layer takes the place of their first signed line.
- An insurer can try a loss once they have a signed line, even while a further round is open. It lists each layer that they're signed on once, with their lines from all closed rounds as one share, even if the loss doesn't reach it. Each layer's amount is rounded to the nearest cent, with half a cent going up, and the screen says so when one is.
- The most that an insurer could pay is its share of each layer's limit, rounded up to the cent. So those figures can add up to a few cents more than the cover placed.
- The share of a tower that's placed leaves out the deductible, and is rounded down.
- A round's insurers are mailed when it opens to them, is extended, is canceled or closes. The broker is mailed if it closes by itself. No mail has a quote, a cap or a result in it.
- The spreadsheet has the signed lines and the gaps, and no losing quote or minimum. Its lines go by layer, then round, then as they were filled, and a gap has no round.
- A broker who is made an insurer loses sight of their placements. An insurer who is made a broker keeps their invitations, and can go on quoting on those.
- Nobody takes over a broker's placements. Open ones still close at their deadlines, and insurers still see their own results.
- Any broker can see everyone's name and address, and can add an insurer. Inviting again one who hasn't accepted mails a new link, and only changes their name if an admin does it.
- Only an account that hasn't been accepted, and that no placement lists, can be deleted.
