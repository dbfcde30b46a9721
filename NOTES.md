# Notes

## Open questions
- **Who approves the first estimate?** The spec only lets the confirmed address approve, so the first quote is approved online too. Nobody can approve at the counter, and no work starts before then.
- **What does a storage day cost?** The spec gives no price. It's a required setting, and a ticket keeps the price that it was taken in at.
- **Does storage go on while a ticket is paused?** Here it stops, so that the total in the customer's mail is still the total when they answer.
- **Does a pause end if the estimate comes back down?** Here it doesn't, since work stops "until the customer approves again". They're mailed the lower total.
- **What follows a decline?** Here it closes the ticket for good, and another offer needs a new ticket. Nothing bills for work that was already done.
- **May the log have customers' addresses?** Here it names the caller of each write, and erasing a ticket doesn't erase those lines. They could be turned off, and the log would then not say which mechanic or customer acted.
- **May a customer tell how busy the shop is?** Tickets and lines are numbered across the whole shop, so they can tell from their own how many others there have been, but nothing about them. Random ids would hide that, and be harder to say at the counter.
- **Will the shop's page be on another origin than this API?** Here a browser can only call it from the same origin, as through one proxy. `SHOP_URL`'s origin could be let in instead.
- **Should an address with no ticket be sent a code?** Here it is, so that nothing tells who has one. But strangers can then have the shop mail anyone, and their codes queue ahead of a customer's.

## Rules that must always hold
1. My estimate is the sum of my ticket's lines, to the cent.
2. Nobody works on my bike while the estimate is more than 110 percent of what I last approved, or before I've approved anything.
3. Only I, at the ticket's confirmed address, can approve or decline it, and no other customer can see it.
4. An approval is for exactly the total that I was shown, and is never changed afterward.
5. If a price rise pauses my ticket, I'm mailed the new total, and it stays paused until I answer or the shop cancels it.
6. A ticket, its lines and its approvals change together or not at all.

## Other rules that a user would notice
- A storage day is 24 full hours from when the wait began, or from the approval that resumed it. Part of a day is free.
- Days that pass while the server is down are added when it's back, before any other change to the ticket, up to the one that pauses it. A day isn't added while it would take the estimate past 1,000,000,000,000 cents.
- All of a ticket's storage days are one line. A mechanic can remove it to waive them, but can't add or edit it.
- An approval doesn't restart the work. A mechanic does.
- A customer can see their ticket from the moment it's taken in, and can only answer while it's quoted or paused.
- A ticket's address can't be changed. If it was mistyped, cancel the ticket and take the bike in again.
- Addresses are ASCII, with a domain name that has a dot in it, and case doesn't matter. After five codes an address has to wait 12 minutes for each further one, and a request in that time is accepted but sends nothing. One client may ask for 600 codes an hour, and try 600. Each copy of the server keeps its own counts.
- A customer has up to 20 sessions, and another ends the one that was used least recently.
- Mail isn't sent for a total that has already been answered or replaced, or for a ticket that's been canceled or erased. It's retried for at least 30 days, and every 6 hours if the relay rejects it, which only the log shows. It may arrive twice, and names no currency.
- A ticket has up to 200 labor and parts lines, each of 1 to 100,000 units at 0 to 100,000,000 cents, and its estimate is at most 1,000,000,000,000 cents. There are no discounts. A bike or a line is described in up to 200 characters, and a problem in up to 4,000.
- No route deletes a ticket. To erase one by hand, delete its approvals, its lines and the ticket in one transaction.
