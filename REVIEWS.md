# Reviews

## 2027-01-07, at 34caf6b
One bug, which loses no data and gives no wrong count.

### What was tried
All of it over HTTP, on Postgres. Nothing here went wrong, but for the bug below.
- 800 random meetings of 60 steps, against a new model of NOTES.md's rules. They had every kind of form, corrections, ballots, rulings, withdrawals, changed entitlements and the closing. Refusals, each line's part, the results and the paged reports all agreed.
- Misspelt, repeated and null fields, numbers at and past their limits, odd text, and bad paging.
- No token, a bad one, a replaced one and another broker's. An idempotency key that was repeated, and reused by another caller, on another path and with another body.
- 60 corrections at once, racing the closing. Killing the server while eight callers filed and retried: each of the 2,400 forms was counted once.
- 5,000 brokers voting on 100 resolutions, and six books filled at once, each with 1,000 forms of 100 lines.

Not tried: upgrading an old database, and two copies at once.

### Bug: the results of the largest meeting get 500 when a few inspectors ask at once
- **Input:** a meeting with 5,000 brokers and 100 resolutions, in which each broker has filed one form that names them all. Send `GET /meetings/:meeting/results` six times at once.
- **Right answer:** 200 and the results for each, if more slowly. The meeting is within NOTES.md's limits, one such request takes 3 s, and inspectors are likely to look together at the closing.
- **What it did:** some got 500, "this needs more CPU time than a request's limit of 250 ms: ask for less at a time", with a stack trace in the log. The route has no way to ask for less. On four cores, that was 2 of 24 requests when sent four at a time, 6 of 36 when six, and 6 of 16 when sixteen. On one core, three at once were enough. Asking again alone works.
- It also happens before anyone has voted (3 of 16, eight at a time). It didn't with 5,000 brokers and 50 resolutions, or 1,000 and 100, with no votes and sixteen at a time.

### For the owner to decide
These follow from rules in NOTES.md, so they aren't counted as bugs, but each could hurt a user. Each was seen with one broker of 1,000 shares, and a majority of the votes cast. Counts are for/against.

1. **After the closing, a settled result with nothing outstanding can become the opposite settled result.** The broker files 700/0, 0/300 and a legal proxy for 600, which is never voted. An inspector strikes the excess of 600 from the first form, and closes the polls. It's 100/300, failing and settled, with none overstruck. Withdrawing the legal proxy and then the ruling gives 700/300, passing and settled. Should struck shares be outstanding when only an attendee's unvoted shares keep them out?
2. **Withdrawing one ruling can reverse a settled result.** The broker files 1,000/0 and 0/1,000, and the first is struck. After the closing it's failing and settled. Withdrawing the ruling gives 1,000/0, passing. Should the results show the shares that rulings have struck?
3. **A further form can undo a settled result while the polls are open.** 600/0 is passing and settled. A legal proxy for 1,000 then makes it 0/0 and failing, with 600 held. Or an additional 0/1,000, and a ruling on that new excess, make it 0/1,000. Should anything be called settled before the closing?
4. **A ruling outlasts the correction that led to it, and the broker's statement doesn't say so.** The broker files 600/0 and 0/300, and corrects form 2 to 0/700. An inspector strikes the excess of 300 from form 1, and the broker withdraws the correction. It's 300/300 and failing, where it was 600/300 before the correction. The inspectors see 300 overstruck, but the statement only shows 400 unvoted. Is that what the ticket's must-hold 2 means?
5. **A correction leaves the old form counting on any resolution that it omits** (open question 1). A form has 600/0 on two resolutions, and its correction names only the second. The first is still passing and settled on the old 600, and a broker that meant to drop that line gets no warning.
6. **A correction can't be corrected once its old form is withdrawn.** The correction goes on standing, but naming the old form gets 409 `not_replaceable`, as the ticket asks. That leaves the two steps that the ticket set out to remove.
7. **A ballot that's replaced leaves no record.** After a ballot of 1,000/0 and then one of 0/1,000, nothing shows that there was a first, though forms and rulings all stay on record.
8. **Any inspector can act under a broker's name.** It takes the broker's token and files a form, whose `filed_by` is then the broker. Only the record of tokens shows who took it.
