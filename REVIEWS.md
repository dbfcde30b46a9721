# Reviews

## 2027-01-07, at 20ce379

No bug was found.

### What was tried
The built server ran as up to three copies on one Postgres, with a mail relay that speaks TLS.
- **Edges:** 110 percent and a cent over, a storage day a minute early and on time, and odd amounts, text, addresses, paths and page cursors.
- **Strangers and repeats:** each change to a ticket by the wrong kind of caller, another ticket's line or offer, a code used by eight callers at once, and a retry key reused across requests and callers.
- **Races:** about 7,000 random steps by 4 to 32 callers, mixing lines, offers, answers, storage days and corrections. Each ticket that came back added up and kept the 110 percent rule, nothing got a 5xx, and each total or offer left open had been mailed to the right address.
- **Failures:** five kills and six cuts of the database's connections during writes. Each write that was retried with its key counted once, and the last total was mailed. Ten kinds of refusal from the relay held up no other address's mail. A correction called back a mail that was waiting on a slow relay.
- **Size:** with 100,000 tickets, lists and edits took under 20 ms. On the largest ticket (200 lines, 50 offers), a correction took 70 ms, and catching up on 30 days of storage took 1.2 s.

### For the owner to decide
Each of these was seen. README.md or NOTES.md allows it, but it could hurt someone.
1. **What the wrong person did outlasts a correction.** Anne is sent Ann's ticket of 80.00. She accepts a wheel at 90.00, rejects some pads, and three storage days pass. After the correction Ann is asked for 176.00. She never chose the wheel, though rule 7 says that an offer she hasn't accepted costs her nothing, and she isn't offered the pads. Neither her mail nor the mechanic's reply points this out. A mechanic can remove the lines and offer again.
2. **If the wrong person declines, the ticket is lost.** That's a likely answer from someone who's quoted for a bike that isn't theirs. The correction then gets 409 `wrong_status`, as the ticket asks, and everything has to be retyped.
3. **Ann is shown Anne's address,** in the approval that Anne gave. This is an open question in NOTES.md.
4. **One stranger can stop everyone signing in, behind a proxy without `STET_BEHIND_PROXY`.** After 600 wrong codes from one client, a customer's right code from that client gets 429. README.md asks for a proxy, and the server starts without the setting.
5. **The shop isn't shown that mail has bounced.** After a 550 from the relay, the ticket looks like any other quoted one, and only the log says so. A mistyped address still goes unnoticed until the customer rings.
6. **An offer that "costs the same" can approve a large rise.** A ticket approved at 80.00 is paused at 380.00, and a free bell is offered. Its mail says "It costs the same", and that accepting approves the whole new total, but gives no total. The total to accept is 380.00, so the shop's page has to show it clearly.
7. **A mechanic's typo stops the work until the customer answers.** Add a line of 300.00 to a started ticket of 80.00, and remove it. It stays paused, and the customer is mailed "You last approved 80.00, and the estimate is now 80.00". They can then decline for good, and nothing bills for the work that was done.
8. **The old address can still get a mail just after a correction,** if the relay already had its last line and was slow to confirm it.
9. **An address that's corrected by hand in Postgres isn't checked.** With a capital letter in it, the customer is mailed but gets 404 for the ticket. If it isn't an address at all, the ticket's mail job panics at each try. Correcting it through the API mends both.
10. **A saved change can get a 500,** if the database's connection is cut before the reply is read. A client that retries without an `Idempotency-Key` would add the line twice.

## 2027-01-07, a second review, at 7aa898a

No bug was found in the server. README.md says a little too much about edits by hand (item 16).

### What was tried
This looked where the review above didn't, with the built server, Postgres 15 and a TLS relay.
- **Upgrades:** from the builds at 5bb0c29, ff00767 and ceed70b, each with a ticket in every status. Tickets, sessions, unused codes, retry keys and waiting mail all carried over, and no old build would start again. A dump and a restore kept the tickets, the waiting mail and the rule on the estimate.
- **Setting it up:** README.md's walk-through, about 20 odd settings, a relay that takes a login, and a proxy with forged client addresses and origins.
- **Signing in:** 24 odd addresses, of which each that was taken in could also get a code and approve. Also the limits of five codes and 20 sessions, and signing out on one copy and calling another.
- **Failures:** Postgres restarted, and silent for over 25 s, during writes. Each retried write counted once, and the last total was mailed. A copy that was frozen in the middle of a mail, and woken after a correction, sent nothing to the old address. A SIGTERM with mail going out lost and repeated none.
- **Mail:** control characters and SMTP commands in descriptions, a relay without 8-bit text, and a lost final reply. Up to 60 addresses that the relay refused, deferred or hung up on didn't delay a good one. Ten that it stalled on cost a good one 6 s.
- **Load:** 32 callers on separate tickets in small tables got no 5xx. When 498 tickets owed storage at once, each was paused at the right total and mailed once, within 8 s. Paging missed and repeated nothing while tickets changed.

Clocks that differ between the server and Postgres weren't tried.

### For the owner to decide
Each of these was seen. The numbers go on from the list above.

11. **Correcting the wrong ticket loses its customer's address.** A mechanic mistypes the id, and gives Bo's quoted ticket Ann's address. Ann is mailed Bo's quote, and Bo isn't told. Unless Bo has signed in or has another ticket, his address is then nowhere in the reply, the database or the log, so the shop can't look it up to put it back. The log's line names the mechanic, but not the ticket.
12. **A mechanic can approve in the customer's place, by way of a correction.** Ann approves 80.00. Max corrects the ticket to his own address, raises it to 380.00, approves that, and finishes it. Ann is mailed nothing, and gets 404 for her ticket. The approval does show Max's address.
13. **What was agreed can be swapped without a word, if the total holds.** Ann accepts a wheel at 90.00. A mechanic edits that line to a used wheel at 90.00, and finishes the ticket. She isn't mailed. Likewise a quote's lines can change after its mail has gone, and her approval of the same total still counts.
14. **`STORAGE_CENTS_PER_DAY=2.00` is taken as 2 cents,** though `2.50` is refused. Someone who meant 2.00 a day gets no warning, and the tickets that are taken in meanwhile keep that price for good.
15. **One stranger can make the shop mail 600 addresses an hour.** After 599 requests for codes, with a relay that takes a second for each mail, a customer's code took 19 s. Quotes weren't delayed, but they go through the same relay, so they'd share any sending limit that it has.
16. **Two edits by hand get past rules that README.md says Postgres keeps for "any commit".** Both take deliberate steps, and the API can do neither.
    - One transaction sets a canceled ticket to `quoted`, changes its address, and cancels it again. It commits, though changing the address alone is refused.
    - One transaction deletes a line that an open offer replaces, and inserts a different line with the same id. The offer stays open, and accepting it removes a line that its mail never showed.
17. **A slow relay can hold up the corrected address's mail.** While the relay took 100 s to confirm the old address's quote, the new address's quote waited just as long.
18. **`/healthz` answers 200 while Postgres is down,** and requests for tickets get 503. A monitor that only watches it would miss the outage.
