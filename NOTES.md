# Notes

## Open questions
None.

## Rules that must always hold
1. My estimate is the sum of my ticket's lines, to the cent.
2. Nobody works on my bike before I've approved a total, or while the estimate is more than 110 percent of what I last approved.
3. Only I, at the ticket's confirmed address, can answer its total or its offers, and an approval is for exactly the total that I was shown. No other customer can see my ticket, and I'm never shown another address that it once had.
4. If a price rise pauses my ticket, I'm mailed the new total, and it stays paused until I approve it, decline it or accept an offer, or the shop cancels it.
5. An offer costs me nothing, and neither stops nor starts the work, unless I accept it. Accepting changes just the lines that it showed, once. The total in its mail is exactly what accepting would have approved when the mail was written.
6. Only a mechanic can correct a ticket's address, and that never changes the lines or the estimate. Each correction is recorded once, with the address before it and who made it. The ticket's mail then goes to the new address, including any that was still waiting.
7. No approval, offer or record of a correction is ever edited, and an offer only ends once.
8. A ticket, its lines, its approvals, its offers and its record of addresses change together or not at all.

## Other rules that a user would notice

### Approving
- The first quote is approved online, like any other total, and nobody can approve at the counter. A customer can see their ticket from the moment it's taken in.
- A pause doesn't end if the estimate comes back down. The customer is mailed the lower total.
- A finished, declined or canceled ticket is closed for good, so another quote needs a new ticket. Nothing bills for work that was done before a decline.

### Storage
- A ticket keeps the storage price that it was taken in at.
- A storage day is 24 full hours from when the wait began, or from the approval that resumed it. Part of a day is free.
- Days that pass while the server is down are added when it's back, before any other change to the ticket, up to the one that pauses it. A day isn't added while it would take the estimate past its limit.
- All of a ticket's storage days are one line, whose id is 0. A mechanic can remove it to waive them, but can't add or edit it.

### Offers
- An offer is made on any open ticket but a draft. It may replace any of the ticket's labor or parts lines, each named once. Naming the storage line gets 400, even while the ticket has no storage days.
- Its total if accepted is the estimate at that moment, less the lines replaced, plus the lines offered.
- Once it's accepted, the ten percent is measured from that total, even if it's lower than the last. A quoted or paused ticket becomes approved, and any other keeps its status. A wait for parts goes on, and storage that's running keeps its clock.
- An open offer lapses when its ticket closes, or when a line that it replaces is edited, even to the same values, or is removed, whether by a mechanic or by another offer.
- The limits on lines and on the estimate apply to the result, both when an offer is made and when it's accepted. An offer that no longer fits stays open.
- Answering or withdrawing an offer that has ended gets `offer_closed`, even on a closed ticket. For an open one, `total_changed` comes before the limits.

### Correcting an address
- An approval only counts while it's the ticket's last, and is by the ticket's address. Otherwise `approved_cents` is null. Changing the address back doesn't restart the work.
- Storage stops until the new address approves. Days that were already due stay on the ticket, as do the lines of an offer that the old address accepted.
- The new address is mailed the total if it awaits an answer, and each open offer. The old address isn't told.
- Giving the address that an open ticket already has changes nothing and mails nothing. A closed ticket gets `wrong_status` even then.
- `address_changes` has no entry for a correction from before that record was kept, or for an address that's changed by hand in Postgres. No mail is sent again for a change by hand.

### Mail
- An offer's mail gives its reason, the lines offered and replaced, how much more or less it costs, its total if accepted, any approval that counts, and where to answer. It says that accepting approves the whole new total, and that saying no doesn't cancel the repair. The total includes storage days that are due but not yet added. If that moves later, the mail isn't sent again.
- Mail isn't sent for a total that has been answered or replaced, for an offer that has ended, or for a ticket that's been canceled or erased. It can be called back until its last line goes to the relay, and not after.
- Mail is retried for at least 30 days, and every 6 hours if the relay rejects it, which only the log shows. It may arrive twice, and names no currency.

### Signing in
- Addresses are ASCII, with a domain name that has a dot in it, and case doesn't matter.
- After five codes an address has to wait 12 minutes for each further one, and a request in that time is accepted but sends nothing. One client may ask for 600 codes an hour, and try 600. Each copy of the server keeps its own counts.
- An address with no ticket is sent a code too, so that nothing tells who has one. Strangers' codes queue with customers'.
- A customer has up to 20 sessions, and another ends the one that was used least recently.

### Limits
- A ticket has up to 200 labor and parts lines, each of 1 to 100,000 units at 0 to 100,000,000 cents, and its estimate is at most 1,000,000,000,000 cents. There are no discounts. It takes 50 offers, counting those that have ended.
- A bike, a line's description and an offer's reason have up to 200 characters, and a problem up to 4,000. Each gets 400 if it's empty or only white space, as Unicode defines it. Other text is kept as typed, even if it's only zero-width characters.

### Privacy and erasing
- Tickets, lines and offers are numbered across the whole shop, so a customer can tell how many others there have been, but nothing about them.
- No route deletes a ticket. To erase one by hand, delete its approvals, its lines and the ticket in one transaction. Its offers and its record of addresses go with it.
- The log names the caller of each write, so it has customers' addresses. Erasing a ticket doesn't erase those lines.
