# Notes

## Open questions
None.

## Rules that must always hold
### Who may see and do what
- A **broker** sets out placements, invites insurers to them, closes them and reads their results. Nobody else sees or changes a broker's placements, not even another broker or an admin. Nor can they tell who is on a panel, except that an admin may learn from Delete that an account which hasn't been accepted is on some panel.
- An **insurer** sees a placement only once they're invited to a round of it that has been opened. They see its layers, their own quotes, their own signed shares, and the open share of each layer while their round offers it. Those shares may show what one rival has taken. Beyond them, an insurer never learns of another's quote, of who else was invited, of a cap, of a gap, of why they were trimmed or passed over, or of a round that they weren't invited to. They're never sent a round's number.
- An **admin** is a broker who also gives out roles. Nobody else can change the name or role of another's existing account, or disable, enable or delete it. Any other broker gets the same refusal whether or not the account is on a panel. Whoever joins by themselves is an insurer.

### Inviting insurers
- Only an insurer whose account works is ever invited. A draft that lists anyone else can't be opened until they're removed.
- Whatever name someone gives, the search for insurers shows that account's own address first, and whole. Searching or choosing never opens a round, or invites anyone to an open one.
- No two insurers on a placement are ever given the same label, whichever rounds they're in.
- Once a round is open, what the insurers are quoting on doesn't change, nor do its caps, and nobody's invitation is taken back.

### Quotes
- Nobody but its insurer sees a quote's terms before its round closes, or ever if that's canceled. Until closing, the broker sees only who has quoted on which layer.
- Only an insurer who is invited to a round can send, change or withdraw a quote in it, only their own, and only before its deadline.
- A quote is for a layer that its round offers, and counts in no other round. Its share is at most what's open, and at least its own smallest share.

### Filling the tower
- Layers never overlap, so no part of a loss is insured twice.
- One round is open at a time. A further round needs a closed placement, and only offers layers that are below 100%.
- Each of a round's layers is filled from its cheapest quote upward, starting from its open share. Every quote that stands on it at closing counts once, and no other does.
- A tie on price goes to the earlier quote, and changing a quote makes it a new one. Two that were sent in the same millisecond go in the order that their insurers were invited.
- No quote above its cap is ever signed. One at the cap can be.
- Nobody is signed for more than they offered, or for less than their minimum. A share that would be trimmed below the minimum passes to the next quote. A cheaper insurer is never trimmed to make room for a dearer one's minimum, even if that leaves a gap.
- All rounds together never fill a layer beyond 100%.
- A round closes once, and a line that's signed never changes. Canceling a further round leaves the tower as it was.
- Every gap is listed, and the cover placed plus the gaps is the whole tower above its deductible.

### Losses and amounts
- For any loss, the payments plus the uninsured part equal that loss exactly.
- Each insurer pays its signed share of the part of the loss that falls in its layer, to within a cent. Its lines on one layer count as one share.
- No loss costs an insurer more than the most that they or the broker were shown, in either one's trial.
- An insurer's trial depends only on the layers and their own signed shares, and its layers' amounts add up to its total. On each layer it shows what the broker's does if their share comes to whole cents, and otherwise is at most a cent from it. Matching the broker's odd cents would tell an insurer how the rest is split.
- Trying a loss saves nothing.
- On every screen, an amount can be read whole and in one piece, up to the largest allowed, in any currency and any window from 390 wide up. A wide table may scroll sideways.

## Other rules that a user would notice
### Drafts
- A tower has up to 20 layers, and room between two of them counts as a gap. A placement's amounts are in one currency, to the cent, up to 1,000bn. Shares go to 0.01%.
- A broker's unsaved details and layers are kept on their device, even through a sign-out, until they're saved, canceled or discarded. A quote that's being typed is never kept.
- A copy of a placement is a draft with its details, its layers, its first round's caps, and those of that round's insurers who can still be invited. Only a draft can be deleted.

### Choosing and naming insurers
- The search finds an insurer by their name, their address, or both as "Ace (ann@example.com)", and shows up to two lines of their name under the address. Enter there only ever chooses a match.
- An insurer is on a draft as soon as they're chosen, but on an open round only once Invite is pressed. If the draft has opened without them by the time that the choice arrives, or the server can't be reached, they're left out. A message then says who and why, until it's dismissed.
- An insurer's label, on the broker's screens and in the spreadsheet, is their name. It has their address too, as in "Ace (ann@example.com)", if the name contains "@" or another insurer on that placement has it. Case and extra spaces don't make two names differ. Beside an address, a run of spaces is shown as one, and so is a mark that overrides the direction of text.

### Rounds and quotes
- A deadline is at most 366 days away. Until it passes, the broker can move it later, invite more insurers, close early or cancel. A round closes by itself at its deadline, or as soon after as the server is running.
- Closing early is refused if who has quoted on which layer has changed since the broker was asked. A quote, an invitation, an extension or a cancellation is refused if its screen shows an earlier round.
- An insurer has one quote for each layer in each round. Its price has to be above zero, and no more than the layer's limit. Its smallest share applies to the new line alone.
- A cap is optional and above zero, and holds for one layer in one round. A dearer quote is accepted like any other, and the broker sees it marked "Above your cap", even if the layer was already full.
- Rounds are numbered from 1, and canceled ones count. A further round starts with no layer, cap or insurer chosen. A placement whose first round is canceled has no other.
- While a further round is open, the broker's list shows the placement as taking quotes, and they can still use the result so far. The insurers that it counts as invited are those of the closed rounds.
- To an insurer, a placement is taking quotes while a round of theirs is open. Otherwise it's closed if any round of theirs has closed, and else canceled. If their own first round is canceled, their mail and refusals call it "this request for quotes", and a later one "this round".
- A round's insurers are mailed when it opens to them, is extended, is canceled or closes. The broker is mailed if it closes by itself. No mail has a quote, a cap or a result in it.

### Results
- Each line earns its signed share of its own price.
- Rounding goes by the figure. A premium, and each layer of an insurer's trial, go to the nearest cent, with half a cent going up, and the trial says when it has rounded. The most that an insurer could pay goes up to the cent on each layer, so those figures can add up to a little more than the cover placed. The share placed, which leaves out the deductible, goes down. In the broker's trial, odd cents go to the shares that lost the most by rounding down, where the gap counts as a share, and an insurer's share takes the place of their first signed line.
- An insurer can try a loss once they have a signed line, even while a further round is open. It lists each layer that they're signed on once, even if the loss doesn't reach it.
- The drawing has a block for each line. On a desktop, one of 5% or more shows its share, and its insurer's number in the key below. A label may be cut short in a block, and is there in full in the key and on pointing.
- The spreadsheet has the signed lines and the gaps, and no losing quote or minimum. Its lines go by layer, then round, then as they were filled, and a gap has no round.

### Accounts
- Any broker can see everyone's name and address, and can add an insurer. Inviting again one who hasn't accepted mails a new link, and only changes their name if an admin does it. Only an account that hasn't been accepted, and that no placement lists, can be deleted.
- An admin can demote or disable any other admin.
- An insurer who is disabled or made a broker keeps their quotes, and one who is made a broker can go on quoting where they were invited. On a draft or in an open round, the broker sees "Account disabled" beside a disabled one.
- A broker who is made an insurer loses sight of their placements, and nobody takes those over. Open ones still close at their deadlines, and insurers still see their own results.
