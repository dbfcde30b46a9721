# Notes

## Open questions
- **Who approves the first estimate?** The spec only lets the confirmed address approve, so the first quote is approved online too. Nobody can approve at the counter, and no work starts before then.
- **What does a storage day cost?** The spec gives no price. It's a required setting, and a ticket keeps the price that it was taken in at.
- **Does storage go on while a ticket is paused?** Here it stops, so that the total in the customer's mail is still the total when they answer.
- **Does a pause end if the estimate comes back down?** Here it doesn't, since work stops "until the customer approves again". They're mailed the lower total.
- **What follows a decline?** Here it closes the ticket for good, and another offer needs a new ticket. Nothing bills for work that was already done.

## Rules that must always hold
1. My estimate is the sum of my ticket's lines, to the cent.
2. Nobody works on my bike while the estimate is more than 110 percent of what I last approved, or before I've approved anything.
3. Only I, at the ticket's confirmed address, can approve or decline it, and no other customer can see it.
4. An approval is for exactly the total that I was shown, and is never changed afterward.
5. If a price rise pauses my ticket, I'm mailed the new total, and it stays paused until I answer or the shop cancels it.
6. A ticket, its lines and its approvals change together or not at all.
