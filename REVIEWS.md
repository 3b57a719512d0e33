# Reviews

## 2027-01-06, at a326992
**No bug found.** These were tried on the built program:
- 78,000 random calls on every route and by every role, with 144 kills among them. Every reply matched a model written afresh from SPEC.md. Names included non-ASCII ones, and some names and refs were prefixes of others.
- About 250 odd requests: forms of number, repeated and escaped keys, deep nesting, bad UTF-8, bad escapes in paths and queries, odd headers, bodies of 4,096 and 4,097 bytes, chunked and unfinished bodies, strangers and wrong roles. Also odd TOKENS.
- 32 callers racing for 120,000 calls, with 8 kills. No acknowledged claim or run was lost, the totals added up, and no cap was passed or element doubled.
- Each data file cut short, emptied, removed or given a flipped bit (see 4 below). The folder was also reached through a link, opened by a second server (refused) and replaced while in use (503, nothing lost).
- 100,000 claims, reserved by one deposit in 4 s. Meanwhile reads answered at once, and repeats, corrections and cancellations waited and got the right answers. slow/largest_claims.py passes, and its data opens in 3 s.

### For the owner to decide
None of these is counted as a bug, but each could hurt someone.

1. **A typo can cost a household nearly all of its rebate, even once it's corrected** (NOTES.md, "Other rules"). H2 holds 499,200. Ann claims a roof quoted at 110,000 and types H2 for H20, so its amount is cut to 800. The correction to H20 gets 200, and the amount stays 800, though H20 had all 500,000 free. The ticket asks for that, but the only cure is to cancel and lose the place. Should a correction work the amount out again? Until then, the office should look for an `amount` below the `quote`.
2. **A claim whose correction is refused can still be paid at the wrong dwelling** (NOTES.md, open question 1). Ann's roof for 110,000 is at H3 and belongs at H30, which has 20,000 of room, so the correction gets `dwelling_cap`. The claim stays reserved, and was then inspected and sent in a run. After that it can't be moved, H3's real roof gets `duplicate_claim` for good, and H30's cap doesn't count the money. Is it enough to rely on the office to cancel such a claim?
3. **A correction leaves no trace of what it changed** (NOTES.md, "Other rules"). The claim shows only the new reference, and the log has the caller and the route, but not the claim or either dwelling. So a correction made to the wrong id can't be traced or undone from the service's own records. Should earlier references be kept, as undone inspections are?
4. **Data that's cut short after a kill opens with changes missing.** After 50 deposits and SIGKILL, state.1 was cut in the middle of its records, as a broken copy might leave it. The server started with 4 deposits, and only logged that it had removed 52 bytes. After a clean stop, it refuses the same cut. This is the store library's way, and P6 doesn't cover outside damage. Should README.md say to stop the server cleanly before copying its folder?
5. **After an upgrade, payouts that were sent by hand are due again** (R13, and README.md warns of it). The old test data opens with all 2,200 of `paid` as `due`. If an office also has payouts that it hasn't sent, the first run takes both kinds, and its lines don't tell them apart. Is the warning enough?
