# Notes

## Open questions
None.

## Rules that must always hold
1. My estimate is the sum of my ticket's lines, to the cent.
2. Nobody works on my bike while the estimate is more than 110 percent of what I last approved, or before I've approved anything.
3. Only I, at the ticket's confirmed address, can approve or decline it, and no other customer can see it.
4. An approval is for exactly the total that I was shown, and is never changed afterward.
5. If a price rise pauses my ticket, I'm mailed the new total, and it stays paused until I approve it, decline it or accept an offer, or the shop cancels it.
6. A ticket, its lines, its approvals, its offers and its record of addresses change together or not at all.
7. An offer that I haven't accepted costs me nothing: it never changes my lines, estimate or approvals, and never stops or starts the work.
8. Only I can accept or reject an offer, and no other customer can see it. Accepting changes just the lines that it showed, once, and approves exactly the total that I was shown.
9. An offer is never edited. One that has ended never opens again, or ends in another way.
10. Only a mechanic can correct a ticket's address, and the correction itself never changes the lines or the estimate.
11. Once a ticket has been corrected, its mail goes to the new address, including mail that was still waiting to be sent.
12. Each change that a mechanic makes to a ticket's address is on record, once, with the address before it and who made it.
13. I'm never shown an address that my ticket once had, or that approved it, unless it's my own.
14. The total in an offer's mail is exactly what accepting would have approved when the mail was written.

## Other rules that a user would notice
- The first quote is approved online, like any other total. Nobody can approve at the counter.
- A pause doesn't end if the estimate comes back down. The customer is mailed the lower total.
- A decline closes the ticket for good, and another quote needs a new ticket. Nothing bills for work that was already done.
- A storage day's price is a required setting, and a ticket keeps the price that it was taken in at.
- Storage stops while a ticket is paused, so the total in the customer's mail is still the total when they answer.
- A storage day is 24 full hours from when the wait began, or from the approval that resumed it. Part of a day is free.
- Days that pass while the server is down are added when it's back, before any other change to the ticket, up to the one that pauses it. A day isn't added while it would take the estimate past 1,000,000,000,000 cents.
- All of a ticket's storage days are one line. A mechanic can remove it to waive them, but can't add or edit it.
- An approval doesn't restart the work. A mechanic does.
- A customer can see their ticket from the moment it's taken in, and can only approve or decline it while it's quoted or paused.
- Addresses are ASCII, with a domain name that has a dot in it, and case doesn't matter. After five codes an address has to wait 12 minutes for each further one, and a request in that time is accepted but sends nothing. One client may ask for 600 codes an hour, and try 600. Each copy of the server keeps its own counts.
- An address with no ticket is sent a code too, so that nothing tells who has one. Strangers' codes queue with customers'.
- A customer has up to 20 sessions, and another ends the one that was used least recently.
- Mail isn't sent for a total that has already been answered or replaced, for an offer that isn't open, or for a ticket that's been canceled or erased. It's retried for at least 30 days, and every 6 hours if the relay rejects it, which only the log shows. It may arrive twice, and names no currency.
- A ticket has up to 200 labor and parts lines, each of 1 to 100,000 units at 0 to 100,000,000 cents, and its estimate is at most 1,000,000,000,000 cents. There are no discounts. A bike or a line is described in up to 200 characters, and a problem in up to 4,000.
- A bike, a problem, an offer's reason or a line's description gets 400 if it's only white space, as Unicode defines it. Other text is kept as typed, even if it's only zero-width characters. Blank text that was saved earlier goes on working.
- Tickets, lines and offers are numbered across the whole shop, so a customer can tell how many others there have been, but nothing about them.
- A browser can only call this API from the same origin, as through one proxy.
- No route deletes a ticket. To erase one by hand, delete its approvals, its lines and the ticket in one transaction. Its offers and its record of addresses go with it.
- The log names the caller of each write, so it has customers' addresses. Erasing a ticket doesn't erase those lines.

### Correcting an address
- A mechanic can correct the address of any open ticket, even one that the old address has approved. It keeps its number, lines, offers and storage price, and the old address can no longer see or answer it. Other tickets and sessions stay as they are.
- An approval only counts while it's the ticket's last, and is by the ticket's address. Otherwise `approved_cents` is null. So a correction takes an approved or started ticket back to quoted, and a paused one stays paused. Changing the address back doesn't restart the work.
- A wait for parts goes on, but its storage stops until the new address approves. Days that were already due are added first, and stay, as do the lines of an offer that the old address accepted.
- The new address is mailed the total if it awaits an answer, and each open offer, in place of any mail that was waiting. The old address isn't told. A mail can be called back until its last line goes to the relay, and not after.
- An entry in `address_changes` is never edited, and only goes when its ticket is erased. Corrections from before there was a record have none, and nor does an address that's changed by hand in Postgres.
- Giving the address that an open ticket already has, in any case of letters, changes nothing and mails nothing. A closed ticket gets `wrong_status` even then.

### Offers
- An offer has a reason of 1 to 200 characters and 1 to 20 labor or parts lines, and may replace any of the ticket's labor or parts lines, each named once. Naming the storage line's id gets 400, even while the ticket has no storage days.
- It's made on a ticket that's quoted, approved, in progress or paused. A ticket takes 50 in all, counting those that have ended.
- Its total if accepted is the estimate at that moment, less the lines replaced, plus the lines offered.
- Accepting it approves that whole total, and the ten percent is measured from there, even if it's lower than the last. A quoted or paused ticket becomes approved, and any other keeps its status. A wait for parts goes on, and storage that's running keeps its clock.
- An open offer lapses when its ticket closes, or when a line that it replaces is edited, even to the same values, or is removed, whether by a mechanic or by another offer.
- The limits on lines and on the estimate apply to the result, both when an offer is made and when it's accepted. An offer that no longer fits stays open.
- Answering or withdrawing an offer that has ended gets `offer_closed`, even on a closed ticket. For an open one, `total_changed` comes before the limits.
- Each offer is mailed with its reason, the lines offered and replaced, how much more or less it costs, and where to answer. The mail says that accepting approves the whole new total, and that saying no doesn't cancel the repair.
- The mail also gives that total, counting any storage days that are due but not yet added, and says that it may still move. If an approval counts, it gives that amount too. A total that moves later doesn't send it again.
