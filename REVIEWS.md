# Reviews

## 2027-01-07, at 20ce379

No bug was found.

### What was tried
The built server ran as up to three copies on one Postgres, with a mail relay that speaks TLS.
- **Edges:** 110 percent and a cent over, a storage day a minute early and on time, and odd amounts, text, addresses, paths and page cursors.
- **Strangers and repeats:** each change to a ticket by the wrong kind of caller, another ticket's line or offer, a code used by eight callers at once, and a retry key reused across requests and callers.
- **Races:** about 7,000 random steps by 4 to 32 callers, mixing lines, offers, answers, storage days and corrections. Each ticket that came back added up and kept the 110 percent rule, nothing got a 5xx, and each total or offer left open had been mailed to the right address.
- **Failures:** five kills and six cuts of the database's connections during writes. Each write that was retried with its key counted once, and the last total was mailed. Ten kinds of refusal from the relay held up no other address's mail. A correction called back a mail that was waiting on a slow relay.
- **Size:** with 100,000 tickets, lists and edits took under 20 ms. On the largest ticket (200 lines, 50 offers), a correction took 70 ms, and catching up on 30 days of storage took 1.2 s.

### For the owner to decide
Each of these was seen. README.md or NOTES.md allows it, but it could hurt someone.
1. **What the wrong person did outlasts a correction.** Anne is sent Ann's ticket of 80.00. She accepts a wheel at 90.00, rejects some pads, and three storage days pass. After the correction Ann is asked for 176.00. She never chose the wheel, though rule 7 says that an offer she hasn't accepted costs her nothing, and she isn't offered the pads. Neither her mail nor the mechanic's reply points this out. A mechanic can remove the lines and offer again.
2. **If the wrong person declines, the ticket is lost.** That's a likely answer from someone who's quoted for a bike that isn't theirs. The correction then gets 409 `wrong_status`, as the ticket asks, and everything has to be retyped.
3. **Ann is shown Anne's address,** in the approval that Anne gave. This is an open question in NOTES.md.
4. **One stranger can stop everyone signing in, behind a proxy without `STET_BEHIND_PROXY`.** After 600 wrong codes from one client, a customer's right code from that client gets 429. README.md asks for a proxy, and the server starts without the setting.
5. **The shop isn't shown that mail has bounced.** After a 550 from the relay, the ticket looks like any other quoted one, and only the log says so. A mistyped address still goes unnoticed until the customer rings.
6. **An offer that "costs the same" can approve a large rise.** A ticket approved at 80.00 is paused at 380.00, and a free bell is offered. Its mail says "It costs the same", and that accepting approves the whole new total, but gives no total. The total to accept is 380.00, so the shop's page has to show it clearly.
7. **A mechanic's typo stops the work until the customer answers.** Add a line of 300.00 to a started ticket of 80.00, and remove it. It stays paused, and the customer is mailed "You last approved 80.00, and the estimate is now 80.00". They can then decline for good, and nothing bills for the work that was done.
8. **The old address can still get a mail just after a correction,** if the relay already had its last line and was slow to confirm it.
9. **An address that's corrected by hand in Postgres isn't checked.** With a capital letter in it, the customer is mailed but gets 404 for the ticket. If it isn't an address at all, the ticket's mail job panics at each try. Correcting it through the API mends both.
10. **A saved change can get a 500,** if the database's connection is cut before the reply is read. A client that retries without an `Idempotency-Key` would add the line twice.
