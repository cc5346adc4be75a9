# Proxy Vote Reconciliation

This is an HTTP service for the inspectors of a company's vote, and it keeps its data in Postgres. Brokers vote their clients' shares by filing proxies, which are forms that give a number of shares for each resolution. A later form may add to the earlier ones, replace them, or pass shares to someone who attends in person.

The service matches each broker's forms against its entitlement, which is the number of shares that it may vote, and holds any excess for the inspectors to rule on. It then reports whether the meeting has its quorum, whether each resolution is passing, and whether the shares that are still outstanding could change that.

## Counting a vote
Postgres 14 or later has to be installed. These commands build the program, start it on a development database, and wait until it's ready:

    stet build
    export ADMIN_TOKEN=$(openssl rand -hex 16)
    kit/bin/with-database tmp/main &
    curl -s --retry 30 --retry-delay 1 --retry-connrefused 127.0.0.1:8080/healthz; echo

ADMIN_TOKEN signs in the admin, which is account 1 and the first inspector. In this example the admin sets up a meeting, a broker with 1,000 shares votes 1,200, and the admin strikes the excess and closes the polls. The numbers in its paths are those of a new database.

    api() { curl -s "127.0.0.1:8080$2" -H "Authorization: Bearer $1" ${3:+--json "$3"}; echo; }
    api $ADMIN_TOKEN /accounts '{"name": "Ash & Co", "role": "broker"}'
    BROKER=$(api $ADMIN_TOKEN /accounts/2/token '{}' | cut -d '"' -f 4)
    api $ADMIN_TOKEN /meetings '{"name": "AGM", "resolutions": [{"title": "Elect the board"}],
      "entitlements": [{"broker": 2, "shares": 1000}]}'

    api $BROKER /meetings/1/brokers/2/proxies '{"kind": "additional", "reference": "A-1",
      "lines": [{"resolution": 1, "for": 700}]}'
    api $BROKER /meetings/1/brokers/2/proxies '{"kind": "additional", "reference": "A-2",
      "lines": [{"resolution": 1, "against": 500}]}'
    api $ADMIN_TOKEN /meetings/1/results    # 700 for, 300 against and 200 held: not settled

    api $ADMIN_TOKEN /meetings/1/brokers/2/rulings '{"proxy": 2, "resolution": 1,
      "strike": {"against": 200}, "reason": "Those shares were on loan"}'
    api $ADMIN_TOKEN /meetings/1/close '{}'
    api $ADMIN_TOKEN /meetings/1/results    # 700 for, 300 against and none held: passing and settled

To use a real database, set DATABASE_URL. The service listens on HOST and PORT, which default to 127.0.0.1:8080, and several copies can share a database. If an older build has used that database, read [Upgrading](#upgrading) first.

## How the count works
NOTES.md has the finer rules, and the limits.

### Forms
A meeting's **register** lists its brokers and their entitlements. A broker's **book** has all of its business in one meeting. A form has a **line** for each resolution that it names, and is one of these:
- An **additional** form adds its votes to the earlier ones.
- A plain **replacement** wipes the broker's own earlier votes on the resolutions that it names, corrections included.
- A **correction** is a replacement whose `replaces` is the number of an additional form. On the resolutions that it names, it takes the place of only that form and its earlier corrections. To correct a form again, name the same number.
- A **legal** proxy passes shares to an attendee, who votes them by a **ballot**. No replacement wipes it.

Withdrawing a form brings back whatever it replaced. A line **stands** until it's withdrawn or replaced.

A form **stands wiped** on a resolution if a plain replacement came after its line there, or after one of its corrections' lines. Withdrawn proxies don't count for that. A correction gets 409 `not_replaceable` if its form stands wiped on a resolution that the correction names, or on all that the form and its corrections name. The same goes if the form doesn't exist, isn't additional or is withdrawn.

### Shares
On each resolution, every share of a broker's entitlement is either **counted** or **unvoted**. Whatever its lines claim beyond the entitlement is an **overvote**, and those shares are **held**. An inspector resolves an overvote by a **ruling**, which strikes shares from a line.

A ruling lasts until it's withdrawn, so it can go on cutting a line after the excess has gone. A broker's **overstruck** shares on a resolution are all that its rulings in force strike from lines that stand, up to the entitlement less what those lines still claim. They're some of the unvoted shares. An inspector clears them by withdrawing the ruling or changing the entitlement.

The **outstanding** shares are the held ones, plus the unvoted ones while the polls are open, or the overstruck ones once they've closed. After the closing, no form or ballot is taken, but inspectors can still rule, withdraw a proxy and change the register.

### Results
A broker's **present** shares are the most that it has counted on any one resolution, including abstentions and its attendees' ballots. A resolution's **non-votes** are the shares present that aren't counted on it.

A meeting's **quorum** is how much of the register has to be present: nothing (`none`), at least a third and at least one share (`one_third`), or more than half (`majority`). It goes by the sum of the entitlements as they now stand, even after the closing.

A resolution's **basis** is what its votes for are measured against: the votes for and against (`cast`), those and the abstentions (`counted`), or the sum of the entitlements (`register`). Its **threshold** is more than half of that (`majority`), or at least `two_thirds` or `three_quarters`. It's **passing** if the quorum is met, it has a vote for, and those votes reach its threshold.

A quorum or a result is **settled** if no use of the outstanding shares could reverse it, which may be so while the polls are open. Settled doesn't mean final, even after the closing. Any of these can still reverse it:
- A counted vote is replaced, corrected or withdrawn, or an attendee changes its ballot.
- Votes come back because a replacement or a correction is withdrawn.
- The register changes.
- An inspector rules on an overvote that came later, or withdraws a ruling that gives back more than the overstruck shares.
- A legal proxy passes shares that the broker has already claimed, which pushes its counted votes into the excess.

## Routes
BOOK stands for `/meetings/:meeting/brokers/:broker`. A broker may use the routes marked *, for its own meetings and books. Inspectors may use them all, but get 403 for what's left to the admin.

| Route | What it takes or gives |
|-|-|
| `POST /accounts`, `GET /accounts` | A `name`, and a `role` of `broker` or `inspector`. Only the admin may add an inspector |
| `POST /accounts/:id/token` | A new bearer token, which ends the last one. Only the admin may take another inspector's. It's 409 for account 1, whose only token is ADMIN_TOKEN |
| `GET /accounts/:id/tokens` | The `issued_by` and `issued_at` of each token that was taken for the account, oldest first |
| `POST /meetings` | A `name`, `resolutions`, `entitlements`, and a `quorum` of `none` (the default), `one_third` or `majority`. A resolution has a `title`, a `threshold` of `majority` (the default), `two_thirds` or `three_quarters`, and a `basis` of `cast` (the default), `counted` or `register` |
| `GET /meetings` *, `GET /meetings/:meeting` * | The meetings, and one meeting's `quorum` and numbered resolutions |
| `POST /meetings/:meeting/brokers`, and `GET` | The register: a `broker` and its `shares` |
| `PUT BOOK/entitlement` | The broker's new `shares` |
| `GET /meetings/:meeting/register-changes` | Each change of an entitlement, and each broker that was added later, oldest first: its `broker`, `old_shares`, `shares`, `changed_by` and `changed_at`. An added broker's `old_shares` are 0 |
| `POST BOOK/proxies` * | A `kind`, a `reference` and `lines`. For `additional` and `replacement`, a line has a `resolution`, and any of `for`, `against` and `abstain`. A `replacement` may give `replaces`, the number of an additional form, to correct just that one. A `legal` proxy names an `attendee`, and its lines have a `resolution` and `shares` |
| `GET BOOK/proxies` *, `GET BOOK/proxies/:number` * | The forms as they were filed. Only a correction has `replaces` |
| `POST BOOK/proxies/:number/withdraw` * | Withdraws a form |
| `POST BOOK/proxies/:number/ballot` | The `lines` that an attendee votes under that legal proxy |
| `GET BOOK` * | The counted, held and unvoted shares on each resolution. Each change to a book replies with these too |
| `GET BOOK/resolutions/:resolution` * | The same for each proxy that stands on one resolution |
| `POST BOOK/rulings`, `GET BOOK/rulings` * | A `proxy`, a `resolution`, a `reason`, and what to `strike`: `for`, `against` or `abstain`, or a legal proxy's `shares` |
| `POST BOOK/rulings/:number/withdraw` | Gives back what a ruling struck |
| `GET /meetings/:meeting/overvotes` | Each broker and resolution that has shares held |
| `GET /meetings/:meeting/overstruck` | Each `broker` and `resolution` that has shares `overstruck`, with its `entitlement` |
| `GET /meetings/:meeting/attendance` | Each `broker` on the register, by number, with its `entitlement` and the shares that are `present` |
| `GET /meetings/:meeting/results` | The `attendance`, with the shares on the `register`, those `needed` for the quorum and those `present`, and whether it `is_met` and `is_settled`. For each resolution: its `threshold` and `basis`, `counted`, `held`, `unvoted`, `overstruck`, `outstanding`, `non_votes`, `is_passing` and `is_settled` |
| `POST /meetings/:meeting/close` | Closes the polls |

A list has `items`, and a `next` to pass as `?after=`. A refusal has an `error`, and often a `code`. A write that's repeated with the same `Idempotency-Key` header gets the first reply. The exception is a request for a token, which isn't stored and so can't be sent again: a repeat gives a new one, and ends the first. `GET /healthz` needs no token.

A write gets 400, and changes nothing, if it has a query parameter or a field that it doesn't take. A withdrawal, a closing and a request for a token take no body but an empty one or `{}`. A caller who isn't let in to the route or the book is told that first.

## What's proved, and what's tested
An inspector can rely on the counting, which is proved for any forms and entitlements. A broker's counted shares never exceed its entitlement, exactly the excess is held, a replacement affects only the resolutions that it names, and a withdrawn proxy counts for nothing. Given the counts, it's also proved that a result follows its quorum, threshold and basis, and is only called settled if the outstanding shares couldn't reverse it.

The database itself refuses a form after the closing, and a change to the register that has no record. What joins these parts up is only tested: reading and saving the books, feeding the right counts to the results, the lists, the locks and signing in. The rest of this section has the details.

### Proved of the counting
These hold for any proxies and entitlements. They're about a book once it has been read from the database, and rest on the few lines that say how many shares a line claims and how it's marked.
- A line is what one proxy says on one resolution. It stands until its proxy is withdrawn, or a later line on that resolution takes its place: a plain replacement's, or a correction's of the same form. Nothing takes the place of a legal proxy's line, and no line stands twice.
- A proxy has no effect on a resolution that it doesn't name. A withdrawn proxy has none at all, though a ruling that it led to still cuts another proxy's line.
- Filing a correction takes no counted vote from an attendee, or from any line but those of its own form and that form's earlier corrections. Once it's withdrawn, each line is counted as it would be without it, given the same rulings.
- A form can be corrected exactly if it's additional, isn't withdrawn, and stands wiped neither on a resolution that the correction names, nor on all that it and its corrections name.
- A correction never puts votes back where its form stands wiped. On each resolution where it's allowed, if the form or one of its corrections has a line that isn't withdrawn, then one of their lines still stands.
- Legal proxies draw on the entitlement first, and then the broker's own votes, each in the order received. Each line gets what those before it have left, and the rest of it is held.
- A line that fits is counted as it was marked. One that partly fits is cut in proportion. A ballot is cut in the same way if it has more votes than the entitlement and the rulings leave its legal proxy.
- A ruling takes from each choice on its line just the votes that it strikes, and adds as many to the shares that are struck from that line.
- A broker's overstruck shares are those that are struck from its standing lines, as far as its entitlement has room for them. They're never more than its unvoted shares. Finding the rulings in force is only tested.
- A broker's counted shares never exceed its entitlement, exactly the excess is held, and the lines add up to the broker's position.

### Proved of the quorum, the results and "settled"
These are about the functions that take attendance and decide a result. That the report gives them the right counts, register, quorum, threshold, basis and state of the polls is only tested, and so is the attendance list, which is worked out in SQL.
- A broker's present shares are the most that it has counted on one resolution. Those present are never more than the register, or fewer than are counted on any resolution. The counted shares and the non-votes add up to them.
- A quorum is met exactly if more than half of the register is present for `majority`, or at least a third, and at least one share, for `one_third`. `needed` is the fewest shares that would do.
- A resolution passes exactly if the quorum is met, it has a vote for, and those reach its threshold of its basis.
- The quorum is settled exactly if the outstanding shares couldn't change whether it's met. A vote is **safe** exactly if they couldn't change whether it reaches its threshold. Both allow for each outstanding share going to any choice, and for each held share also taking away one of its broker's counted votes.
- A passing result is settled exactly if its vote is safe and the quorum is settled. A failing one is settled exactly if its vote falls short and is safe, or the quorum is missed and settled.
- With the register as it stands, no series of these steps reverses a settled quorum or result, by any number of brokers and on any resolutions:
  - A ruling.
  - Withdrawing a legal proxy that hasn't been voted.
  - Withdrawing a ruling whose shares the entitlement has room for. After the closing, that's only up to the broker's overstruck shares at the time when it was called settled.
  - While the polls are open, a first ballot, or one that only adds votes.
  - While the polls are open, an additional or legal proxy for shares that no other proxy has claimed.
- An additional proxy that claims too much takes no vote from the count.

The rule for "settled" is cautious, so an unsettled result may be one that nothing could really reverse. It lets held shares go on top of a full entitlement, since the register may yet be changed. With the polls closed, 900 counted for, and a broker with 100 shares that votes 1,000 against, the result isn't settled, although no ruling could reverse it. It also judges the vote and the quorum apart, so a failing result is unsettled if each could be reached, even if no one use of the shares would reach both.

### Proved of the routes
A proof knows which functions are called and with what, but not what their SQL does. A rule that names one route covers only that one, and the others also cover routes that are added later.
- The function that adds an account only adds an inspector for the admin. That no route adds one in another way is only tested.
- A book is only opened for the broker in its path, or for an inspector.
- A route can only write a form's lines or a ballot if the polls were open when it locked the book. If they were closed, only an inspector can change a proxy.
- The route that files a proxy only writes a correction if its form can be corrected, in the book as it was read. That it's saved and read back with the right `replaces` is only tested, and so is that a correction which is allowed gets filed.
- The route that adds a ruling saves just one, which strikes no more than is held in the book as it was read, from a line that stands and has those shares. The only other code that can write to the rulings is the route that withdraws one.

### Checked by the database, at every commit
- A change to a book's proxies, lines, ballots, rulings or entitlement is followed by saving its count, and each saved count adds up to its entitlement and has no more shares overstruck than unvoted. That the count is the right one is only tested.
- Once the polls have closed, no proxy or ballot is added, no ballot is changed, only an inspector withdraws a proxy, and the polls stay closed.
- A meeting's quorum and a resolution's basis never change.
- A reference is used once in a book.
- Only a replacement has a `replaces`, and that's an earlier form in the same book.
- A saved ruling's strike is never changed, and a withdrawn one never comes back.
- An entitlement only changes, and a broker is only added to an existing meeting, with a record of the old and new figures, which is never changed or deleted. No broker is taken off a register. That the record names the real caller is only tested.
- The admin has no token but ADMIN_TOKEN.
- A new token has a record, which is never changed or deleted. An inspector's names the admin or that inspector as its taker. That it names the real caller is only tested.

### Only tested
- Reading and saving books, adding up the right saved counts for the reports, the locks, signing in, and which routes are for inspectors.
- The server agrees with a plain model after each of a generated series of actions, before and after the closing: on what's refused, each line's part, the statements, the results on each basis and under each quorum, the attendance, the overvotes and the overstruck shares. So does the migration that works out the overstruck shares for saved meetings, which have no corrections.
- Each kind of caller gets just the accounts and tokens that it may, and no route lets an inspector who isn't the admin change another inspector's account.
- What a broker is told doesn't depend on another's votes. One test plays the same meetings with and without one broker's votes, and compares every reply to the other, on every route. It doesn't compare how long they take.
- A replaced token saves nothing more, on each route that writes. Each of those refuses anything more in its body or its query, and then changes no row.
- A report makes at most one pass over the saved counts, and each list's last pages are about as much work as its first.
- The largest results and full books are answered when several are asked for at once, and a broker can file while slow results are waiting. slow/slower.sh tries the first on a program that valgrind has slowed down.
- Other tests race the callers, inject faults, search for 500s, and run two copies at the largest sizes.

`stet prove --thorough` runs the proofs, and `stet test --thorough --scripts` runs the tests. The scripts in test/ need Python and `psql`.

## Upgrading
Stop every copy of the old build before you start the new one, which brings the database up to date. A build that lacks any of the features below can't be started again after that. Each row whose feature the old build lacks applies.

| Feature | What becomes of the saved data | What an old copy does if it's left running |
|-|-|-|
| The record of register changes | Earlier changes have no record. | It gets 500 for a change to the register. |
| Corrections | Saved replacements are plain ones. | It takes a correction for a replacement of every form. It may save that count, which the reports then use until the book next changes. |
| The quorum and the basis | Saved meetings have no quorum, and go by the votes cast. | It ignores both, so it may pass what shouldn't pass. |
| Overstruck shares, and the record of tokens | The first start works out the overstruck shares of saved meetings, which took under a minute for 600,000 rulings. Earlier tokens still work and have no record, so the admin should take a new one for each inspector. | It ignores overstruck shares, lets any inspector add another, and gets 500 for a change to a book or a new token. |
