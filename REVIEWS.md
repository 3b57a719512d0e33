# Reviews

## 2027-01-06, at a326992
**No bug found.** These were tried on the built program:
- 78,000 random calls on every route and by every role, with 144 kills among them. Every reply matched a model written afresh from SPEC.md. Names included non-ASCII ones, and some names and refs were prefixes of others.
- About 250 odd requests: forms of number, repeated and escaped keys, deep nesting, bad UTF-8, bad escapes in paths and queries, odd headers, bodies of 4,096 and 4,097 bytes, chunked and unfinished bodies, strangers and wrong roles. Also odd TOKENS.
- 32 callers racing for 120,000 calls, with 8 kills. No acknowledged claim or run was lost, the totals added up, and no cap was passed or element doubled.
- Each data file cut short, emptied, removed or given a flipped bit (see 4 below). The folder was also reached through a link, opened by a second server (refused) and replaced while in use (503, nothing lost).
- 100,000 claims, reserved by one deposit in 4 s. Meanwhile reads answered at once, and repeats, corrections and cancellations waited and got the right answers. slow/largest_claims.py passes, and its data opens in 3 s.

### For the owner to decide
None of these is counted as a bug, but each could hurt someone.

1. **A typo can cost a household nearly all of its rebate, even once it's corrected** (NOTES.md, "Other rules"). H2 holds 499,200. Ann claims a roof quoted at 110,000 and types H2 for H20, so its amount is cut to 800. The correction to H20 gets 200, and the amount stays 800, though H20 had all 500,000 free. The ticket asks for that, but the only cure is to cancel and lose the place. Should a correction work the amount out again? Until then, the office should look for an `amount` below the `quote`.
2. **A claim whose correction is refused can still be paid at the wrong dwelling** (NOTES.md, open question 1). Ann's roof for 110,000 is at H3 and belongs at H30, which has 20,000 of room, so the correction gets `dwelling_cap`. The claim stays reserved, and was then inspected and sent in a run. After that it can't be moved, H3's real roof gets `duplicate_claim` for good, and H30's cap doesn't count the money. Is it enough to rely on the office to cancel such a claim?
3. **A correction leaves no trace of what it changed** (NOTES.md, "Other rules"). The claim shows only the new reference, and the log has the caller and the route, but not the claim or either dwelling. So a correction made to the wrong id can't be traced or undone from the service's own records. Should earlier references be kept, as undone inspections are?
4. **Data that's cut short after a kill opens with changes missing.** After 50 deposits and SIGKILL, state.1 was cut in the middle of its records, as a broken copy might leave it. The server started with 4 deposits, and only logged that it had removed 52 bytes. After a clean stop, it refuses the same cut. This is the store library's way, and P6 doesn't cover outside damage. Should README.md say to stop the server cleanly before copying its folder?
5. **After an upgrade, payouts that were sent by hand are due again** (R13, and README.md warns of it). The old test data opens with all 2,200 of `paid` as `due`. If an office also has payouts that it hasn't sent, the first run takes both kinds, and its lines don't tell them apart. Is the warning enough?

## 2027-01-06, at 70aae78
**No bug found.** This review looked where the one above didn't. These were tried on the built program:
- Upgrades, with builds of both earlier releases (1a5a54a and edfdb14) and 100,000 claims of every status, and with kills during startup. Every claim came through unchanged. Going back either kept everything or was refused.
- Connections: 3,000 pipelined calls, several callers on one connection, a request inside a refused request's body, half-closed sockets, HTTP/1.0, `Expect`, and conditional and upgrade headers.
- A deposit that reserves 99,000 claims, interrupted by SIGTERM, a hang-up, 1,500 other writers, a pause of 33 s or too little memory. It was saved whole, or else refused with nothing saved: 503 after the pause, and 507 with 128 MB or less.
- Slow and failing syncs, failing writes, a limit on file size, and a log that's stalled or full. No acknowledged claim was lost, and no refused one was kept. No read or repeat showed a deposit before it was synced.
- 84,264 payment runs, with reads across 12 connections, none of them stale. One run with 100,000 lines, which is made in 3 s and read in 0.14 s. 300,000 corrections to new references, which add 15 MB.
- 60 copies of the data folder, made while it was busy. 59 opened with the last claim that had been acknowledged, and one was refused as damaged, which bears on point 4 above.

### For the owner to decide
None of these breaks SPEC.md, but each was reproduced and could hurt someone. The numbers go on from those above.

6. **A payout that's known to be wrong can hold up everyone's payments** (R13 with R14.4). Ann's roof at H1 has an amount of 110,000. The inspector types 91 m² for 19, so it pays 100,100 and not 20,900. Bob's wall then takes H1's other 399,900. Reopening the roof gets `dwelling_cap`, though the aim is to pay less, and a run that leaves it out gets `total_mismatch`. So the office has to overpay by 79,200, pay nobody, or cancel Bob's good claim. Should a reopening hold just what fits, or a run be able to leave a claim out?
7. **One house can be paid again under another spelling** (R3). Roofs at `H1`, `H-1` and `H01` were each paid 500,000. The cap and `duplicate_claim` hold for a reference, and not for a house. Does anyone check references before a run?
8. **A late retry can undo a repair** (R7 with R14, and NOTES.md on `idempotency-key`). An inspection pays 100,100, and the office reopens it. The same inspection is then sent again, with the same key, and pays 100,100 again, so the right one gets `wrong_state`. Likewise, a reopening that's sent again after the right inspection voids that one, and uses up one of the five. Should these calls say which inspection they follow?
9. **A run approves a sum, and not who gets it** (R13). The office sees 110,000 due, all of it Ann's. Her claim is then reopened, and Bob's is paid 110,000. The run for 110,000 gets 201, and goes to Bob for good. Is it enough that the office pays from the run's `lines`, and never from an earlier list?
10. **One contractor can tie up 100,000,000 for as long as it likes** (R3 with R9). Ann's 200 claims on invented references reserved all of a fund of that size, and Bob's claim for 1,100 had to wait. Is it enough that the office can cancel them one at a time?
11. **A name in TOKENS is all there is to a caller** (Interface). A firm that's listed as `inspectorate-homes` read Ann's claim and inspected it. When `ann` was respelled `Ann`, her token got `not_found` for her own claim, and a new token that was listed as `ann` could read it. Should README.md warn whoever edits TOKENS?
12. **A mistyped DATA starts an empty office.** It logs a warning, and then accepts claims from id 1, knowing nothing of earlier payouts. With the library's `DATA_THERE=1` it refuses to start, and still opens the right folder. Should README.md say to set that after the first start?
