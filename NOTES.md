# Notes

## Open questions
SPEC.md leaves these open. Each has the answer that the program gives today.

- **What does a replacement replace?** All of the broker's own earlier votes on the resolutions that it names, and never a legal proxy. To correct just one form, withdraw it and file another.
- **Does withdrawing a replacement bring back what it replaced?** Yes, since a withdrawn proxy counts for nothing, and that includes replacing.
- **Which shares of an overvote are the excess?** The last received, except that legal proxies come before the broker's own votes. A form that only partly fits is counted in proportion to its choices.
- **What use could be made of held shares?** Any. They could be cast either way, on top of the count or in place of the same broker's counted shares. So a result may be called unsettled although the held forms happen to agree with it.
- **Is a settled result final?** No. It's safe from the outstanding shares, but not from a counted vote being replaced or withdrawn, or from a corrected register.
- **What does a resolution need to pass?** More for than against, unless it asks for two thirds or three quarters of those votes. A tie fails, abstentions are on neither side, and there's no quorum.

## Rules that must always hold
1. The shares counted for a broker on a resolution, with those of its attendees, never exceed its entitlement.
2. No vote is lost or made up. What fits is counted as it was marked, and exactly the excess is held.
3. A replacement affects only the resolutions that it names.
4. A withdrawn proxy counts for nothing.
5. A result is called settled only if no use of the outstanding shares could reverse it.
6. No form is counted twice, and none is taken once the polls have closed.
7. A broker never sees or changes another broker's votes, and never sees the running totals.
