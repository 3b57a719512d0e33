# Retrofit Rebate Reservation Office

An HTTP service that shares out a limited fund for home insulation. The office deposits money, contractors reserve a rebate before they start work, and inspectors record what was installed, which fixes the payout. While a claim is open, the office can correct its dwelling. The office sends payouts in payment runs, and until then it can reopen a wrong inspection. SPEC.md has the routes and the rules, and NOTES.md has what it leaves open.

## Running it

    stet build
    PORT=8080 DATA=data TOKENS=office:[REDACTED],ann:[REDACTED],inspector1:[REDACTED] tmp/main

A token has to be 16 or more letters, digits and hyphens, or it signs nobody in. Use random ones for real callers. While it runs:

    curl 127.0.0.1:8080/deposits -H 'authorization: Bearer [REDACTED]' -d '{"ref":"d1","amount":150000}'
    curl 127.0.0.1:8080/claims -H 'authorization: Bearer [REDACTED]' -d '{"dwelling":"H1","element":"roof","area":100,"r_before":100,"r_after":700}'
    curl 127.0.0.1:8080/claims/1/dwelling -H 'authorization: Bearer [REDACTED]' -d '{"dwelling":"H10"}'
    curl '127.0.0.1:8080/claims/1/inspection?voided=0' -H 'authorization: Bearer [REDACTED]' -d '{"area":91,"r_before":137,"r_after":610}'
    curl 127.0.0.1:8080/payments -H 'authorization: Bearer [REDACTED]' -d '{"ref":"run-1","total":94694}'
    curl 127.0.0.1:8080/fund -H 'authorization: Bearer [REDACTED]'

With 100,000 claims, a call takes a few milliseconds. One that reserves or sends all of them at once takes 4 to 5 seconds, and other writes wait for it. If they all have long names and five undone inspections, it takes about 9 seconds and 900 MB.

## Warnings for whoever runs it
**Set `DATA_THERE=1` on every start after the first.** Without it, a mistyped DATA starts an empty office, which knows nothing of earlier payouts. With it, the service refuses to start unless the folder already has an office's data.

**Stop the service cleanly before you copy its folder.** Send it SIGTERM or press Ctrl-C, wait for it to exit, and copy the whole folder. A clean stop records where the data ends, so a copy that's cut short is refused. If the service was killed or is still running, such a copy can open with changes missing.

**Never respell or reuse a name in TOKENS.** The name alone fixes the role and owns the claims. `office` is the office, and any name that begins with `inspector` is an inspector, even a firm called `inspectorate-homes`. If `ann` becomes `Ann`, she gets `not_found` for her own claims, and whoever is next listed as `ann` owns them. To replace a token, keep its name.

**Take a backup before you upgrade.** An earlier release refuses data that uses newer fields.

## Putting a wrong payout right
Until a run takes the claim, the office can reopen it. Once it's reserved, it can be inspected again:

    curl -X POST '127.0.0.1:8080/claims/1/reopen?voided=0' -H 'authorization: Bearer [REDACTED]'
    curl '127.0.0.1:8080/claims/1/inspection?voided=1' -H 'authorization: Bearer [REDACTED]' -d '{"area":19,"r_before":137,"r_after":610}'

Give `voided` on every inspection and reopening, including the first. It's the number of entries that you saw in the claim's `voided`, and a retry has to send the same number. If the claim now has another, the call gets 409 `out_of_date` and changes nothing, so look at the claim before you decide again. **Calls without `voided` aren't protected:** a late copy of one can pay the wrong sum again, or void the right inspection.

If other claims have taken the dwelling's room, reopening a paid claim lowers its amount to what fits: the room plus its own payout. **The amount doesn't rise again if room is freed.** So if the claim should be paid more than that, free the room before you reopen it. A failed claim is reopened only if its whole amount fits.

## Known limits
The owner has accepted these, so the office has to watch for them.
- **A correction doesn't raise an amount.** If a claim was cut to fit the mistyped dwelling, it stays cut. Look for an `amount` below the `quote`. The only cure is to cancel and claim again, which loses the claim's place.
- **A claim whose correction is refused stays at the wrong dwelling,** and can still be paid there. Cancel it, since it can't be moved once a run has taken it.
- **A correction leaves no trace.** Neither the claim nor the log keeps the earlier reference.
- **Corrections and new claims aren't protected from late copies.** A late correction can move an open claim back to a reference that was since replaced. A late copy of a claim makes a new one, if the first has since been cancelled, failed or corrected.
- **In data from before there were payment runs, every paid claim is due,** even one that was sent by hand. The first run takes them all, and its lines don't tell them apart, so take care not to send those again.
- **A run approves a sum, and not who gets it.** The due claims can change while their total stays the same, so pay from the run's `lines`, and never from an earlier list.
- **The cap holds for a reference, and not for a house.** `H1`, `H-1` and `H01` are three dwellings, and each can be paid in full.
- **One contractor can tie up 100,000,000 cents for as long as it likes,** with 200 claims on invented references. Claims don't expire, and the office has to cancel them one at a time.

## What's proved
R1 to R16 and P1 to P6 are the rules and promises in SPEC.md.

**The arithmetic.** A quote follows R1. An amount is as much of the quote as the dwelling has room for (P1). Money goes to waiting claims in order, until one doesn't fit (P2). A payout and what it frees add up to the claim's amount (P3).

**After every change, whichever route makes it:**
- Payouts and reservations together never exceed what was deposited. A dwelling's payouts and open claims together never exceed 500,000 cents.
- The totals of the fund, and of each dwelling, stay equal to the sums of their deposits and claims.
- A new claim gets the next id, and starts as waiting or reserved. Its quote follows R1, and its amount is the lesser of that and its dwelling's room. That dwelling had no open or paid claim for the same element.
- Nobody jumps the waiting list: a claim becomes reserved only if no earlier one is left waiting. The first waiting claim always needs more than is available. Both hold however long the list is.
- A saved payout is the lesser of the claim's amount and the quote for its saved measurements.
- A saved deposit never changes. Nor does anything about a cancelled claim. A paid or failed claim changes only by being reopened or, if it's due, by joining a run. No deposit or claim is deleted.
- A claim's amount changes only when it's due and is reopened. It then falls only as far as its dwelling's cap requires, and never below the payout being undone.
- `due` is the sum of the payouts that no run has taken, and `paid` equals `due` plus all runs' totals. Each line of a run has the count and the sum of its contractor's claims in that run.
- A run, and every claim in it, never changes afterwards.
- A reopened claim's inspection and payout are added to the end of `voided`, which changes in no other way. A failed claim is reopened only if its dwelling has no open or paid claim for that element.
- A claim's dwelling changes only while it's open, and only to one that has no open or paid claim for that element. Nothing else about the claim changes with it.

**For each kind of call, once it has been signed in and read:**
- A deposit, a claim, an inspection or a cancellation is accepted exactly when R10, R4, R7 (with R16) or R8 allows it, within the spec's limits, and saves what it was given. A repeated deposit changes nothing. All that a call can do to any other claim is to reserve it, if it was waiting.
- A run is accepted exactly when R13 allows it. A new one takes every due claim. It changes nothing else about any claim, and no total but `due`. A repeated one changes nothing.
- A reopening is accepted exactly when none of R14's or R16's refusals applies, so lack of room never stops one for a due claim. The claim is then open, with its quote and the amount that R14 gives it, and its payout is back in the fund. All that it can do to any other claim is to reserve it, so nobody loses a reservation.
- An inspection or a reopening that gives `voided` takes effect at most once, whatever changes come between its copies. One that's refused changes nothing.
- A correction is accepted exactly when none of R15's refusals applies. The claim then has the reference that was given, and its amount is held there and no longer at the mistyped dwelling. It changes no total of the fund, no other dwelling, no other claim and no status, so nobody gains or loses a place or a reservation. Sending the reference that a claim already has changes nothing.
- Only a new deposit adds to `deposited`, and by just its amount. An accepted claim is always a new one.
- Looking up a claim by its id succeeds just for the office, an inspector or that claim's contractor.
- A contractor who looks up a claim is shown nothing from anyone else's, apart from its own `position` on the waiting list. Cancelling another's claim is refused just as if it didn't exist.
- A contractor who looks up a run is shown nothing from anyone else's line. That the `total` it sees is its own, and not the whole run's, is only tested.
- A list has only claims that its caller may see and that match every filter given, and no more than `limit`.

**Where the proofs stop.** They don't rule out a call that crashes or runs out of time or memory, and they trust the store's library to save the data. They don't cover sign-in, which roles may use a route, the reading of a request, which error a refusal gets, or whether a reply shows the saved figures correctly. The next two sections say what's checked or tested instead.

## What's checked on every change
A change that broke one of these would be refused, and would save nothing.
- Only the office deposits, makes a payment run, reopens a claim or corrects its dwelling. Only contractors claim, each in their own name. Only an inspector inspects, and the name that's saved is theirs. Only a claim's contractor or the office cancels it.
- The total that was approved for a run is the sum of that run's payouts.
- No total goes below 0.

## What's only tested
- That routes pass on what was sent and reply with what was saved. That includes sign-in, positions, where a page starts and ends, that it leaves no claim out, that a run shows all the lines that it should, in order, and the order of refusals. Generated calls by every role are compared with a plain model (P4).
- That, beyond what's proved above, no reply tells a contractor more than R11 allows. The same calls are made on two servers, which differ only in whose a claim is, its figures, its inspection, how it ended or which run took it. Another contractor has to get the same replies from both, on every route.
- That just the well-formed tokens in TOKENS sign in, and that each route refuses strangers and the wrong roles, whether it's called directly or through a proxy.
- Callers acting at once (P5), including a run and a reopening that race for one claim, late copies that race with a repair, and corrections that race for one dwelling's room or with a new claim for its element.
- Kills, power losses and disk faults (P6), including during a run, a reopening, a correction and a promotion of 70 claims.
- The limits at their real size. test/limits.py fills the built program to those on deposits and claims, corrects the last claim, and kills it while it reserves 99,999 claims. test/largest_run.py kills it while it sends 100,000. slow/largest_claims.py reserves and sends 99,999 with five undone inspections each. It takes five minutes, so the gate leaves it out.
- That data from before payment runs opens, with its paid claims due, and that its claims can be corrected, reopened in a full dwelling and protected by `voided` (test/old_data.py).

## Where things are
| Path | What it has |
|-|-|
| src/rebate.stet | The arithmetic |
| src/claims.stet, src/totals.stet | The stored records, and the steps that a claim may take |
| src/state.stet | The stored tables. The files in src/state/ are its parts |
| src/state/reads.stet | What callers may read |
| src/state/changes.stet, waiting_list.stet, runs.stet | The changes |
| src/state/rules.stet | The rules that every change has to pass |
| src/state/specs.stet, privacy.stet, late_copies.stet | Definitions and proofs, which never run |
| src/routes.stet, callers.stet, input.stet, replies.stet, refusal.stet | The HTTP side |
| src/*.tests | The tests. They share clients.tests, examples.tests and model.tests |
| test/, slow/ | Scripts that drive the built program. They share test/harness.py |
| proofs/found/ | The proofs that took a long search, which `stet prove` writes |
