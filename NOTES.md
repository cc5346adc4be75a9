# Notes

## Open questions
None.

## Rules that must always hold
1. The shares counted for a broker on a resolution, with those of its attendees, never exceed its entitlement.
2. No vote is lost or made up. What fits is counted as it was marked, and exactly the excess is held.
3. A replacement affects only the resolutions that it names, even if it's a correction.
4. A withdrawn proxy counts for nothing.
5. A quorum or a result is called settled only if no use of the outstanding shares, overstruck ones included, on any resolutions, could reverse it.
6. No form is counted twice, and none is taken once the polls have closed.
7. A broker never sees or changes another broker's votes, and never sees the running totals or the attendance.
8. A ruling strikes only excess: at most as many shares as are held for that broker on that resolution when it's made.
9. The reports, attendance among them, always reflect every change to every book and to the register, including whatever brings overstruck shares about or clears them.
10. Once a token's replacement has been answered, nothing more is saved under the old one, even by a request that was already under way.
11. No inspector but the admin can add an inspector or get a token for another, and no token is issued without a record of who took it.
12. No share is present twice. On every resolution, the counted shares and the non-votes add up to those present.
13. Nothing passes without its quorum.
14. A meeting's quorum and a resolution's basis never change.
15. Correcting a form never takes a vote from another additional form, from another form's correction, or from an attendee.
16. Withdrawing a correction leaves the count as it would be without that correction.
17. No correction puts votes back where its form stands wiped.
18. No write is carried out with part of its body or query ignored.
19. Once a meeting exists, its register never changes without a record of who changed it, and no record is altered or lost.

## Other rules
- Proxies take effect in the order received, whatever date is on the paper. The time that's recorded for a change is when it got its turn at the book.
- A broker's `reference` can be used once in a meeting, even if that form is withdrawn. It's compared exactly, so `A-1` and `a-1` are two forms.
- Shares are whole numbers. A choice that's left out of a line is zero, so a replacement with an empty line cancels what it replaces on that resolution.
- A plain replacement, which has no `replaces`, wipes all of the broker's own earlier votes on the resolutions that it names, corrections included, and never a legal proxy. Withdrawing it brings them back.
- A correction is a replacement whose `replaces` is the number of one of the broker's additional forms. On the resolutions that it names, it takes the place of just that form and its earlier corrections. It may name one that the form didn't, and adds its votes there. On one that it omits, the form or its earlier correction goes on counting, and an empty line cancels it there.
- A correction draws on the entitlement when it's received, and doesn't get the old form's turn. Withdrawing it brings back what it replaced, and withdrawing the old form leaves it standing.
- A form is taken together with its corrections that aren't withdrawn. It stands wiped on a resolution if a plain replacement in force came after any of their lines there.
- A correction gets 409 `not_replaceable` if its form doesn't exist, isn't additional or is withdrawn, or stands wiped on a resolution that the correction names, or on every one that the form and those corrections name. That comes after `closed` and `too_many`, and before `duplicate`.
- A `replaces` that's null gets 400, so that a missing number can't wipe every form.
- The excess of an overvote is the last shares received, except that legal proxies come before the broker's own votes. A form that only partly fits is counted in proportion to its choices.
- When a line is cut in proportion, the votes for are rounded down first, then those against, and abstentions get what's left.
- Shares that are passed to an attendee are unvoted until its ballot is entered. They can't be passed on again.
- An attendee with several legal proxies casts a ballot under each. A ballot for more than its legal proxy passes is refused, and not held.
- A later ballot replaces an earlier one on the resolutions that it names, and only the latest is kept.
- Once an attendee has voted, only an inspector can withdraw its legal proxy. The ballot then counts for nothing.
- A ruling can strike from any line that stands. It lasts until it's withdrawn, even if its excess goes away, or the correction that brought the excess is withdrawn. It stays with its form, so it doesn't cut that form's correction, and cuts the form again if that comes back.
- Overstruck shares are shown in the inspectors' reports, and not in a book's statement.
- A broker's present shares are the most that it has counted on any one resolution, abstentions and its attendees' ballots included. Held shares, and those that an attendee hasn't voted, make nobody present.
- A quorum is measured against the register as it now stands, even after the closing. `one_third` needs at least a third of it and `majority` more than half, and both need at least one share.
- A resolution passes if the quorum is met, it has a vote for, and the votes for reach its threshold of its basis. A majority is more than half, so a tie fails, and the other thresholds are at least that fraction. Abstentions are on neither side on `cast`, and are against on `counted`. Non-votes only matter on `register`.
- A quorum that's met is settled if it would still be met with each broker's counted shares, on every resolution, lowered by its held shares there, down to zero. One that's missed is settled if it would still be missed with them raised by its outstanding shares there, even beyond its entitlement.
- A passing result is settled if its vote is safe and the quorum is settled. A failing one is settled if its vote falls short and is safe, or if the quorum is missed and settled.
- A "safe" vote allows for held shares being cast either way, on top of the count or in place of the same broker's counted shares. So they may keep a result unsettled even beyond the broker's entitlement, since the register may be corrected. Overstruck shares could be added to either side, and take no vote's place.
- A quorum or a result may be settled while the polls are open. Settled means safe from the outstanding shares, and not final. It isn't safe from a counted vote being replaced, corrected or withdrawn, from votes that come back when a replacement or a correction is withdrawn, or from a changed ballot, a corrected register, or rulings on an overvote that comes later. Nor is it safe from withdrawing a ruling that gives back more than the overstruck shares, or from a legal proxy for shares that the broker has already claimed, which pushes its counted votes into the excess.
- Shares that are passed to an attendee are still claimed if it doesn't vote them, so they leave no room for struck ones. Withdrawing that legal proxy can make shares overstruck, and unsettle a quorum or a result, even after the closing.
- Closed polls can't be reopened. After that, no proxy or ballot is taken, and brokers can't withdraw. Inspectors can still withdraw a proxy, rule, and correct the register.
- Results go by the register alone, so every holder who may vote has to be on it, as a broker. To take one off, set its entitlement to zero.
- A correction of an entitlement is recorded even if the figure stays the same. The brokers that a meeting begins with aren't changes, and changes from before the record was kept have none.
- Every inspector can see and manage every meeting.
- A token from before the record of tokens keeps working, with no record, until a new one is taken for its account.
- Each copy of the service works out four requests for a meeting's results at a time. The rest wait their turn, and one is only given up after 30 minutes.
- A meeting has up to 100 resolutions and 5,000 brokers. A broker can file 1,000 proxies in it, counting withdrawn ones. An entitlement or a line has up to a trillion shares.
