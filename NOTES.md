# Notes

## Open questions
SPEC.md leaves these open. Each has the answer that the program gives today.

- **What does a replacement replace?** All of the broker's own earlier votes on the resolutions that it names, and never a legal proxy. To correct just one form, withdraw it and file another.
- **Does withdrawing a replacement bring back what it replaced?** Yes, since a withdrawn proxy counts for nothing, and that includes replacing.
- **Which shares of an overvote are the excess?** The last received, except that legal proxies come before the broker's own votes. A form that only partly fits is counted in proportion to its choices.
- **What use could be made of held shares?** Any. They could be cast either way, on top of the count or in place of the same broker's counted shares. So a result may be called unsettled although the held forms happen to agree with it, or the broker's entitlement is too small for them to matter. Even a broker with no shares can keep every result unsettled until its forms are struck or withdrawn. The alternative is to stop at the entitlement, and then a correction that let held shares in could reverse a settled result.
- **Is a settled result final?** No. It's safe from the outstanding shares. It isn't safe from a counted vote being replaced or withdrawn, a changed ballot, a withdrawn ruling, a corrected register, or rulings on an overvote that comes later. Nor is it safe from a legal proxy for shares that the broker has already claimed, which pushes the broker's counted votes into the excess. The alternative is to call nothing settled until the polls have closed.
- **Does a ruling end when its excess goes away?** No, only when it's withdrawn. Say that form B makes an overvote, a ruling strikes the excess from form A, and B is then withdrawn. A stays cut, so the broker has fewer votes counted than if B had never been filed, and no report points that out. The alternative is to let a ruling lapse, which would count shares that an inspector had thrown out.
- **May any inspector manage the accounts?** Yes. So one can add inspectors, or take a new token for another's account and act in its name, and the database doesn't record who did. The alternative is to leave that to the admin.
- **What does a resolution need to pass?** More for than against, unless it asks for two thirds or three quarters of those votes. A tie fails, abstentions are on neither side, and there's no quorum.

## Rules that must always hold
1. The shares counted for a broker on a resolution, with those of its attendees, never exceed its entitlement.
2. No vote is lost or made up. What fits is counted as it was marked, and exactly the excess is held.
3. A replacement affects only the resolutions that it names.
4. A withdrawn proxy counts for nothing.
5. A result is called settled only if no use of the outstanding shares could reverse it.
6. No form is counted twice, and none is taken once the polls have closed.
7. A broker never sees or changes another broker's votes, and never sees the running totals.
8. A ruling strikes only excess: at most as many shares as are held for that broker on that resolution when it's made.
9. The reports always reflect every change to every book.
10. Once a token's replacement has been answered, nothing more is saved under the old one, even by a request that was already under way.

## Other rules
- Proxies take effect in the order received, whatever date is on the paper. The time that's recorded for a change is when it got its turn at the book.
- A broker's `reference` can be used once in a meeting, even if that form is withdrawn. It's compared exactly, so `A-1` and `a-1` are two forms.
- Shares are whole numbers. A choice that's left out of a line is zero, so a replacement with an empty line cancels the broker's votes on that resolution.
- When a line is cut in proportion, the votes for are rounded down first, then those against, and abstentions get what's left.
- Shares that are passed to an attendee are unvoted until its ballot is entered. They can't be passed on again.
- An attendee with several legal proxies casts a ballot under each. A ballot for more than its legal proxy passes is refused, and not held.
- A later ballot replaces an earlier one on the resolutions that it names, and only the latest is kept.
- Once an attendee has voted, only an inspector can withdraw its legal proxy. The ballot then counts for nothing.
- A ruling can strike from any line that stands.
- Closed polls can't be reopened. After that, no proxy or ballot is taken, and brokers can't withdraw. Inspectors can still withdraw a proxy, rule, and correct the register.
- Results go by the register alone, so every holder who may vote has to be on it, as a broker. To take one off, set its entitlement to zero.
- Every inspector can see and manage every meeting.
- A meeting has up to 100 resolutions and 5,000 brokers. A broker can file 1,000 proxies in it, counting withdrawn ones. An entitlement or a line has up to a trillion shares.
