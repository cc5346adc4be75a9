# Proxy Vote Reconciliation

An HTTP service on Postgres for vote inspectors. Brokers file proxies a piece at a time. The service resolves their replacements and withdrawals, matches what stands against each broker's entitlement, and holds any excess for the inspectors to rule on. It reports the counted, held and unvoted shares on each resolution, and whether those outstanding could change its result. NOTES.md has the decisions that SPEC.md left open.

## Running it
Postgres 14 or later has to be installed. Build with `stet build`, and start the program:

    export ADMIN_TOKEN=$(openssl rand -hex 16)
    kit/bin/with-database tmp/main &

That uses a development database. For a real one, set DATABASE_URL. The service listens on HOST and PORT, which default to 127.0.0.1:8080, and several copies can share a database. ADMIN_TOKEN signs in the first inspector.

Here a broker with 1,000 shares votes 1,200, and an inspector strikes the excess:

    api() { curl -s "127.0.0.1:8080$2" -H "Authorization: Bearer $1" ${3:+--json "$3"}; echo; }
    api $ADMIN_TOKEN /accounts '{"name": "Ash & Co", "role": "broker"}'
    BROKER=$(api $ADMIN_TOKEN /accounts/2/token '{}' | cut -d '"' -f 4)
    api $ADMIN_TOKEN /meetings '{"name": "AGM", "resolutions": [{"title": "Elect the board"}],
      "entitlements": [{"broker": 2, "shares": 1000}]}'

    api $BROKER /meetings/1/brokers/2/proxies '{"kind": "additional", "reference": "A-1",
      "lines": [{"resolution": 1, "for": 700}]}'
    api $BROKER /meetings/1/brokers/2/proxies '{"kind": "additional", "reference": "A-2",
      "lines": [{"resolution": 1, "against": 500}]}'
    api $ADMIN_TOKEN /meetings/1/results    # 700 for, 300 against and 200 held: not settled

    api $ADMIN_TOKEN /meetings/1/brokers/2/rulings '{"proxy": 2, "resolution": 1,
      "strike": {"against": 200}, "reason": "Those shares were on loan"}'
    api $ADMIN_TOKEN /meetings/1/results    # None held: settled

## Routes
BOOK stands for `/meetings/:meeting/brokers/:broker`, which is one broker's business in one meeting. A broker may use the routes marked *, for its own meetings and books. Inspectors may use them all.

| Route | What it takes or gives |
|-|-|
| `POST /accounts`, `GET /accounts` | A `name`, and a `role` of `broker` or `inspector` |
| `POST /accounts/:id/token` | A new bearer token, which ends the last one |
| `POST /meetings` | A `name`, `resolutions` and `entitlements`. A resolution has a `title`, and a `threshold` of `majority` (the default), `two_thirds` or `three_quarters` |
| `GET /meetings` *, `GET /meetings/:meeting` * | The meetings, and one meeting's numbered resolutions |
| `POST /meetings/:meeting/brokers`, and `GET` | The register: a `broker` and its `shares` |
| `PUT BOOK/entitlement` | The corrected `shares` |
| `POST BOOK/proxies` * | A `kind`, a `reference` and `lines`. For `additional` and `replacement`, a line has a `resolution`, and any of `for`, `against` and `abstain`. A `legal` proxy names an `attendee`, and its lines have a `resolution` and `shares` |
| `GET BOOK/proxies` *, `GET BOOK/proxies/:number` * | The forms as they were filed |
| `POST BOOK/proxies/:number/withdraw` * | Withdraws a form |
| `POST BOOK/proxies/:number/ballot` | The `lines` that an attendee votes under that legal proxy |
| `GET BOOK` * | The counted, held and unvoted shares on each resolution. Each change to a book replies with these too |
| `GET BOOK/resolutions/:resolution` * | The same for each proxy that stands on one resolution |
| `POST BOOK/rulings`, `GET BOOK/rulings` * | A `proxy`, a `resolution`, a `reason`, and what to `strike`: `for`, `against` or `abstain`, or a legal proxy's `shares` |
| `POST BOOK/rulings/:number/withdraw` | Gives back what a ruling struck |
| `GET /meetings/:meeting/overvotes` | Each broker and resolution that has shares held |
| `GET /meetings/:meeting/results` | For each resolution: `counted`, `held`, `unvoted`, `outstanding`, `is_passing` and `is_settled` |
| `POST /meetings/:meeting/close` | Closes the polls |

Counted and unvoted shares add up to the entitlement, and held shares are the excess beyond it. Outstanding shares are the held ones, and the unvoted ones too while the polls are open.

A list has `items`, and a `next` to pass as `?after=`. A refusal has an `error`, and often a `code`. A write that's repeated with the same `Idempotency-Key` header gets the first reply. `GET /healthz` needs no token.

## What's proved, and what's tested
These are proved of the functions that do the counting, for any proxies and entitlements:
- A broker's counted shares never exceed its entitlement, and exactly the excess is held.
- No choice is counted for more than was marked for it, and if nothing is held, every vote that stands is counted. The exception is a ballot whose legal proxy was cut by a ruling.
- A proxy has no effect on a resolution that it doesn't name, and a withdrawn proxy has none at all. Any other line stands until a later one replaces it.
- A result is called settled exactly when no use of the outstanding shares could reverse it. That includes held shares taking the place of the same broker's counted ones.
- A ruling can only strike excess shares.

The database also checks, at every commit, that each saved count adds up to its entitlement.

The rest is only tested: reading and saving the proxies, ballots and rulings, keeping the saved counts up to date, which lines the excess is held from, closing the polls, refusing duplicates, and who may do what. The tests compare the server with a plain model, race its callers, inject faults, and run two copies at the largest sizes.
