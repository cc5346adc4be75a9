# Reviews

## 2027-01-07, at 34caf6b
One bug, which loses no data and gives no wrong count.

### What was tried
All of it over HTTP, on Postgres. Nothing here went wrong, but for the bug below.
- 800 random meetings of 60 steps, against a new model of NOTES.md's rules. They had every kind of form, corrections, ballots, rulings, withdrawals, changed entitlements and the closing. Refusals, each line's part, the results and the paged reports all agreed.
- Misspelt, repeated and null fields, numbers at and past their limits, odd text, and bad paging.
- No token, a bad one, a replaced one and another broker's. An idempotency key that was repeated, and reused by another caller, on another path and with another body.
- 60 corrections at once, racing the closing. Killing the server while eight callers filed and retried: each of the 2,400 forms was counted once.
- 5,000 brokers voting on 100 resolutions, and six books filled at once, each with 1,000 forms of 100 lines.

Not tried: upgrading an old database, and two copies at once.

### Bug: the results of the largest meeting get 500 when a few inspectors ask at once
- **Input:** a meeting with 5,000 brokers and 100 resolutions, in which each broker has filed one form that names them all. Send `GET /meetings/:meeting/results` six times at once.
- **Right answer:** 200 and the results for each, if more slowly. The meeting is within NOTES.md's limits, one such request takes 3 s, and inspectors are likely to look together at the closing.
- **What it did:** some got 500, "this needs more CPU time than a request's limit of 250 ms: ask for less at a time", with a stack trace in the log. The route has no way to ask for less. On four cores, that was 2 of 24 requests when sent four at a time, 6 of 36 when six, and 6 of 16 when sixteen. On one core, three at once were enough. Asking again alone works.
- It also happens before anyone has voted (3 of 16, eight at a time). It didn't with 5,000 brokers and 50 resolutions, or 1,000 and 100, with no votes and sixteen at a time.

### For the owner to decide
These follow from rules in NOTES.md, so they aren't counted as bugs, but each could hurt a user. Each was seen with one broker of 1,000 shares, and a majority of the votes cast. Counts are for/against.

1. **After the closing, a settled result with nothing outstanding can become the opposite settled result.** The broker files 700/0, 0/300 and a legal proxy for 600, which is never voted. An inspector strikes the excess of 600 from the first form, and closes the polls. It's 100/300, failing and settled, with none overstruck. Withdrawing the legal proxy and then the ruling gives 700/300, passing and settled. Should struck shares be outstanding when only an attendee's unvoted shares keep them out?
2. **Withdrawing one ruling can reverse a settled result.** The broker files 1,000/0 and 0/1,000, and the first is struck. After the closing it's failing and settled. Withdrawing the ruling gives 1,000/0, passing. Should the results show the shares that rulings have struck?
3. **A further form can undo a settled result while the polls are open.** 600/0 is passing and settled. A legal proxy for 1,000 then makes it 0/0 and failing, with 600 held. Or an additional 0/1,000, and a ruling on that new excess, make it 0/1,000. Should anything be called settled before the closing?
4. **A ruling outlasts the correction that led to it, and the broker's statement doesn't say so.** The broker files 600/0 and 0/300, and corrects form 2 to 0/700. An inspector strikes the excess of 300 from form 1, and the broker withdraws the correction. It's 300/300 and failing, where it was 600/300 before the correction. The inspectors see 300 overstruck, but the statement only shows 400 unvoted. Is that what the ticket's must-hold 2 means?
5. **A correction leaves the old form counting on any resolution that it omits** (open question 1). A form has 600/0 on two resolutions, and its correction names only the second. The first is still passing and settled on the old 600, and a broker that meant to drop that line gets no warning.
6. **A correction can't be corrected once its old form is withdrawn.** The correction goes on standing, but naming the old form gets 409 `not_replaceable`, as the ticket asks. That leaves the two steps that the ticket set out to remove.
7. **A ballot that's replaced leaves no record.** After a ballot of 1,000/0 and then one of 0/1,000, nothing shows that there was a first, though forms and rulings all stay on record.
8. **Any inspector can act under a broker's name.** It takes the broker's token and files a form, whose `filed_by` is then the broker. Only the record of tokens shows who took it.

## 2027-01-07, a second review, at 4d205b8
Two small bugs, and neither loses data or gives a wrong count. The code hasn't changed since the review above, so its bug and its questions are still open.

### What was tried
All of it over HTTP, on Postgres. Nothing here went wrong, but for what's listed below.
- **Upgrades** from four earlier builds (31c482c, b665066, d76367d and 45a2f22), each with 60 random meetings, and with three new copies starting at once. The statements and reports matched those of a new database given the same steps, also after further forms and corrections. Earlier tokens and idempotency keys still worked, a stored admin token didn't, and the old builds refused to start again. One such database was dumped and restored, and gave the same answers.
- **Two copies at once,** racing on one idempotency key, one reference, the same excess, the same new broker and one account's token. Also a ballot against its withdrawal, and a correction against a plain replacement.
- Closing the polls, or replacing a token, while its broker had 100 forms under way. Closing on one copy while the other was frozen as it filed.
- Cutting the database's connections 961 times, while 1,500 forms and rulings were sent and retried with keys. Each was saved once.
- One broker sending 500 forms at a time. Some of those got 503, just the accepted ones were counted, and another broker never waited a second.
- A book of 990 legal proxies, each with a ballot on 100 resolutions, read sixteen at a time. Paging through the reports of the largest meeting.

Not tried: a pooler, a failover, and upgrading a large database.

### Bug 1: a repeated request for a token ends the token that it first gave
- **Input:** send `POST /accounts/3/token` twice, with the same `Idempotency-Key`.
- **Right answer:** README.md says, with no exception, that a write which is repeated with the same key gets the first reply. So the first token should go on working, with one token on record for the two requests.
- **What it did:** both got 201, with different tokens, and both were recorded. The first then got 401, so a late repeat locks out a broker that was given it. An inspector that repeats the request for its own token gets 401, and needs the admin if the first reply was lost.
- A comment in the code says that this is meant, since tokens aren't stored. If the owner agrees, it's README.md that's wrong.

### Bug 2: reading a long list of overvotes takes minutes
- **Input:** a meeting with 5,000 brokers and 100 resolutions, whose register was entered too low. Each broker has 500 shares, and has voted 900 or more on every resolution. Follow `next` through `GET /meetings/:meeting/overvotes`, at the largest `limit`, which is 100.
- **Right answer:** the 5,000 pages in about 20 s, since the first takes 4 ms, and the others are no longer. The attendance list's pages don't slow down.
- **What it did:** it took 356 s, as later pages took up to 140 ms. With 1,000 of the brokers overvoting, it took 52 s for 1,000 pages, and no item was missed or repeated. It takes an unusually long list to notice.

### For the owner to decide
These follow from README.md and NOTES.md, or neither rules them out. They're numbered on from the review above, and have the same broker of 1,000 shares and for/against counts.

9. **A change to the register leaves no record, though it can reverse a final result.** The quorum is `majority`, the broker files 600/0, and the polls close. It's passing and settled. An inspector corrects the entitlement to 1,200, and it's failing and settled. No route shows who did that, when, or the old figure, and the log's line has no meeting, broker or shares. Should those be recorded, as rulings and tokens are?
10. **A second correction can put wiped votes back on top of their replacement,** which open question 2 means to prevent. Form 1 is 600/0 on the first resolution, and its correction is 600/0 on both. A plain replacement makes the second 0/400. Correcting form 1 again, to 550/0 on both, is accepted, and the second becomes 550/400, passing and settled. If form 1 had named the second resolution, even with an empty line, that would get 409. Should a correction's wiped lines count as its form's?
11. **A withdrawal or a closing ignores whatever else is sent, and can't be undone.** Withdrawing a form with the body `{"resolution": 2}`, or with `?resolution=2`, gets 200 and withdraws it on every resolution. Closing with `{"resolution": 1}` closes them all. Likewise, a replacement sent with `?replaces=2` is taken as a plain one, and wipes the other forms' votes. Should those get 400, as a misspelt field in a form does?
12. **A quorum can be missed, and settled, although every share has been voted.** A legal proxy passes 500 shares on two resolutions, and its attendee votes them only on the first. The broker votes its other 500 only on the second. Just 500 are present, so after the closing a `majority` quorum is missed, and both fail. Should an attendee's shares be present apart from the broker's own?
13. **A broker that's been taken off the register can still unsettle a result.** The result is 1,000/0, passing and settled. Another broker, whose entitlement was set to zero, files 1,000/0 with its own token. That's all held, and the result is now unsettled, although nobody has voted against. Should such a broker be able to file?
14. **An old copy that's left running in an upgrade can save a wrong result that's called settled,** as README.md warns. The broker files 600/0 and 0/300, and corrects form 2 to 0/250 on the new build. It then files 0/1 on the old copy. With that copy stopped and the polls closed, the results are 0/251, failing and settled, while the broker's statement has 600/251. Should the database refuse the old copy's count, as it does for builds that have no overstruck shares?
