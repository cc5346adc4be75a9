# Notes

## Open questions
None.

## Rules that must always hold
1. The shares counted for a broker on a resolution, with those of its attendees, never exceed its entitlement.
2. No vote is lost or made up. What fits is counted as it was marked, and exactly the excess is held.
3. A replacement affects only the resolutions that it names, even if it's a correction.
4. A correction never takes a vote from another additional form, from another form's correction or from an attendee, and never puts votes back where its form stands wiped.
5. A withdrawn proxy counts for nothing. Withdrawing one, even a correction, leaves the count as it would be without it, given the same rulings.
6. No form is counted twice, and none is taken once the polls have closed.
7. A ruling strikes only excess: at most as many shares as are held for that broker on that resolution when it's made.
8. A quorum or a result is called settled only if no use of the outstanding shares, overstruck ones included, on any resolutions, could reverse it.
9. Nothing passes without its quorum, and a meeting's quorum and a resolution's basis never change.
10. No share is present twice. On every resolution, the counted shares and the non-votes add up to those present.
11. The reports, attendance among them, always reflect every change to every book and to the register, including whatever brings overstruck shares about or clears them.
12. Once a meeting exists, its register never changes without a record of who changed it, and no record is altered or lost.
13. A broker never sees or changes another broker's votes, and never sees the running totals or the attendance.
14. No inspector but the admin can add an inspector or get a token for another, and no token is issued without a record of who took it.
15. Once a token's replacement has been answered, nothing more is saved under the old one, even by a request that was already under way.
16. No write is carried out with part of its body or query ignored.

## Other rules
- Proxies take effect in the order received, whatever date is on the paper, so a correction doesn't get its old form's turn. The time that's recorded for a change is when it got its turn at the book.
- A broker's `reference` stays used even if its form is withdrawn. It's compared exactly, so `A-1` and `a-1` are two forms.
- Shares are whole numbers. A choice that's left out of a line is zero, so an empty line in a replacement or a correction cancels what it replaces.
- A correction may name a resolution that its form didn't, and adds its votes there. It goes on standing if that form is withdrawn.
- A `replaces` that's null gets 400, so that a missing number can't wipe every form.
- A form with several faults is refused for the first of `closed`, `repeated`, `unknown_resolution`, `too_many`, `not_replaceable` and `duplicate`.
- When a line is cut in proportion, the votes for are rounded down first, then those against, and abstentions get what's left.
- Shares that are passed to an attendee are unvoted until its ballot is entered, and can't be passed on again. They're still claimed if it never votes them, so they leave no room for struck ones. Withdrawing that legal proxy can make shares overstruck, and unsettle a quorum or a result, even after the closing.
- An attendee casts a ballot under each of its legal proxies. One for more than its legal proxy passes is refused, and not held. A later one replaces an earlier one on the resolutions that it names, and only the latest is kept.
- Once an attendee has voted, only an inspector can withdraw its legal proxy. The ballot then counts for nothing.
- A ruling can strike from any line that stands. It stays with its form, so it doesn't cut that form's correction, and cuts the form again if that comes back.
- Overstruck shares are shown in the inspectors' reports, and not in a book's statement.
- Results go by the register alone, so every holder who may vote has to be on it, as a broker. To take one off, set its entitlement to zero.
- Setting an entitlement is recorded even if the figure stays the same.
- Every inspector can see and manage every meeting.
- Each copy of the service works out four requests for a meeting's results at a time. The rest wait their turn, and one is only given up after 30 minutes.
- A meeting has up to 100 resolutions and 5,000 brokers. A broker can file 1,000 proxies in it, counting withdrawn ones. An entitlement or a line has up to a trillion shares.
