# Retrofit Rebate Reservation Office

A public office uses this HTTP service to share out a limited fund for home insulation. The office deposits money. Before a contractor starts work, it makes a *claim* for one *element* of a dwelling, which is its roof, wall or floor. The service works out a *quote* from the job's figures, and awards as much of that as fits under the dwelling's lifetime cap of 500,000 cents. That is the claim's *amount*. It's reserved if the fund has the money, and otherwise the claim waits its turn. A claim that's waiting or reserved is *open*.

An inspector then measures what was installed, which fixes the *payout*. A payout is *due* until the office sends it in a *payment run*. The service only keeps the records, and moves no real money.

SPEC.md has every route and rule, and NOTES.md has the rules that must always hold and the details that SPEC.md leaves out.

## Running it
Build the service and start it. It keeps its data in the folder that DATA names.

```sh
stet build
PORT=8080 DATA=data TOKENS=office:[REDACTED],ann:[REDACTED],inspector1:inspector1-0123456789abcdef tmp/main
```

TOKENS lists the callers, each with a name and a token. Here they are the office, a contractor called Ann, and an inspector. A token has to be 16 or more letters, digits and hyphens, or it signs nobody in. Use random ones for real callers.

## From a deposit to a payment
These examples start from an empty office, and have to be run in order. In a second terminal, define `call`, which makes a request as the named caller, and prints the reply and its HTTP status. All money is in cents.

```console
$ call() { curl -s -w ' %{http_code}\n' -H "authorization: Bearer $1-0123456789abcdef" "127.0.0.1:8080$2" "${@:3}"; }
```

The office deposits 150,000. Ann claims for 100 m² of roof at the dwelling H1, and gives its thermal resistance before and after the work. The fund has the money, so 110,000 is reserved for her at once.

```console
$ call office /deposits -d '{"ref":"d1","amount":150000}'
{"ref":"d1","amount":150000} 201
$ call ann /claims -d '{"dwelling":"H1","element":"roof","area":100,"r_before":100,"r_after":700}'
{"id":1,"contractor":"ann","dwelling":"H1","element":"roof","area":100,"r_before":100,"r_after":700,"quote":110000,"amount":110000,"status":"reserved","position":null,"payout":0,"inspection":null,"payment":null,"voided":[]} 201
```

The inspector finds a smaller job, so the payout is 94,694, and the rest goes back to the fund. The next section explains `voided=0`.

```console
$ call inspector1 '/claims/1/inspection?voided=0' -d '{"area":91,"r_before":137,"r_after":610}'
{"id":1,"contractor":"ann","dwelling":"H1","element":"roof","area":100,"r_before":100,"r_after":700,"quote":110000,"amount":110000,"status":"paid","position":null,"payout":94694,"inspection":{"inspector":"inspector1","area":91,"r_before":137,"r_after":610},"payment":null,"voided":[]} 200
```

The office reads what's due, and approves a run for just that total. The run's `lines` say what to pay each contractor.

```console
$ call office /fund
{"deposited":150000,"paid":94694,"due":94694,"reserved":0,"available":55306,"waiting_count":0} 200
$ call office /payments -d '{"ref":"run-1","total":94694}'
{"ref":"run-1","total":94694,"lines":[{"contractor":"ann","count":1,"total":94694}]} 201
```

## Putting a mistake right
While a claim is open, the office can correct its dwelling. Here Ann makes a second claim, and types H2 for H20.

```console
$ call ann /claims -d '{"dwelling":"H2","element":"roof","area":50,"r_before":100,"r_after":600}'
{"id":2,"contractor":"ann","dwelling":"H2","element":"roof","area":50,"r_before":100,"r_after":600,"quote":55000,"amount":55000,"status":"reserved","position":null,"payout":0,"inspection":null,"payment":null,"voided":[]} 201
$ call office /claims/2/dwelling -d '{"dwelling":"H20"}'
{"id":2,"contractor":"ann","dwelling":"H20","element":"roof","area":50,"r_before":100,"r_after":600,"quote":55000,"amount":55000,"status":"reserved","position":null,"payout":0,"inspection":null,"payment":null,"voided":[]} 200
```

Until a run takes a claim, the office can undo its inspection by *reopening* it. Here the inspector types 41 m² for 14, which pays 45,100. The office reopens the claim, which is reserved again and keeps the undone inspection in `voided`. The right figure then pays 15,400.

```console
$ call inspector1 '/claims/2/inspection?voided=0' -d '{"area":41,"r_before":100,"r_after":600}'
{"id":2,"contractor":"ann","dwelling":"H20","element":"roof","area":50,"r_before":100,"r_after":600,"quote":55000,"amount":55000,"status":"paid","position":null,"payout":45100,"inspection":{"inspector":"inspector1","area":41,"r_before":100,"r_after":600},"payment":null,"voided":[]} 200
$ call office '/claims/2/reopen?voided=0' -X POST
{"id":2,"contractor":"ann","dwelling":"H20","element":"roof","area":50,"r_before":100,"r_after":600,"quote":55000,"amount":55000,"status":"reserved","position":null,"payout":0,"inspection":null,"payment":null,"voided":[{"inspector":"inspector1","area":41,"r_before":100,"r_after":600,"payout":45100}]} 200
$ call inspector1 '/claims/2/inspection?voided=1' -d '{"area":14,"r_before":100,"r_after":600}'
{"id":2,"contractor":"ann","dwelling":"H20","element":"roof","area":50,"r_before":100,"r_after":600,"quote":55000,"amount":55000,"status":"paid","position":null,"payout":15400,"inspection":{"inspector":"inspector1","area":14,"r_before":100,"r_after":600},"payment":null,"voided":[{"inspector":"inspector1","area":41,"r_before":100,"r_after":600,"payout":45100}]} 200
```

Give `voided` on every inspection and reopening, including the first. It's the number of entries that you saw in the claim's `voided`, and a retry has to send the same number. If the claim now has another, the call is refused and changes nothing, so look at the claim before you decide again. That stops this late copy of the reopening from undoing the repair:

```console
$ call office '/claims/2/reopen?voided=0' -X POST
{"error":"out_of_date"} 409
```

**Calls without `voided` aren't protected.** A late copy of one can pay the wrong sum again, or undo the right inspection.

**Reopening can lower an amount for good.** If other claims have taken the room under the dwelling's cap, a paid claim's amount falls to what fits, which is the room that's left plus its own payout. So if the claim should be paid more than that, free the room before you reopen it. A claim that failed its inspection is reopened only if its whole amount fits.

## Warnings for whoever runs it
**Set `DATA_THERE=1` on every start after the first.** Without it, a mistyped DATA starts an empty office, which knows nothing of earlier payouts. With it, the service refuses to start unless the folder already has an office's data.

**Stop the service cleanly before you copy its folder.** Send it SIGTERM or press Ctrl-C, wait for it to exit, and copy the whole folder. A clean stop records where the data ends, so a copy that's cut short is refused. If the service was killed or is still running, such a copy can open with changes missing.

**Never respell or reuse a name in TOKENS.** The name alone fixes the role and owns the claims. `office` is the office, and any name that begins with `inspector` is an inspector, even a firm called `inspectorate-homes`. If `ann` becomes `Ann`, she gets `not_found` for her own claims, and whoever is next listed as `ann` owns them. To replace a token, keep its name.

**Take a backup before you upgrade.** An earlier release refuses data that uses newer fields.

**Expect the largest calls to take seconds.** With 100,000 claims, most calls take a few milliseconds. One that reserves or sends all of them at once takes 4 to 5 seconds, and other writes wait for it. If they all have long names and five undone inspections, it takes about 9 seconds and 900 MB.

## Known limits
The owner has accepted these, so the office has to watch for them.
- **A correction doesn't raise an amount.** If a claim was cut to fit the mistyped dwelling, it stays cut. Look for an `amount` below the `quote`. The only cure is to cancel and claim again, which loses the claim's place.
- **A claim whose correction is refused stays at the wrong dwelling,** and can still be paid there. Cancel it, since it can't be moved once a run has taken it.
- **A correction leaves no trace.** Neither the claim nor the log keeps the earlier reference.
- **Corrections and new claims aren't protected from late copies.** A late correction can move an open claim back to a reference that was since replaced. A late copy of a claim makes a new one, if the first has since been cancelled, failed or corrected.
- **In data from before there were payment runs, every paid claim is due,** even one that was sent by hand. The first run takes them all, and its lines don't tell them apart, so take care not to send those again.
- **A run approves a sum, and not who gets it.** The due claims can change while their total stays the same, so pay from the run's `lines`, and never from an earlier list.
- **The cap holds for a reference, and not for a house.** `H1`, `H-1` and `H01` are three dwellings, and each can be paid in full.
- **One contractor can tie up 100,000,000 cents for as long as it likes,** with 200 claims on invented references. Claims don't expire, and the office has to cancel them one at a time.

## What's proved
`stet prove` shows that these hold for every input, and not just for the ones that were tried.

**The money adds up.**
- Payouts and reservations together never exceed what was deposited. A dwelling's payouts and open claims together never exceed 500,000 cents.
- The totals of the fund, and of each dwelling, always equal the sums of their deposits and claims.
- A deposit with a new ref adds just its amount, and nothing else adds to what was deposited. A repeated deposit changes nothing, and a saved one is never changed or deleted.

**A claim gets what it earns.**
- A new claim gets the next id, and starts out open. Its quote follows SPEC.md's formula, and its amount is as much of that as its dwelling has room for.
- A claim is made, reopened after failing, or moved to another dwelling only if that dwelling has no open or paid claim for the element.
- A payout is the lesser of the claim's amount and the quote for the saved measurements. The rest of the amount is freed.
- No claim is deleted, and a cancelled one never changes. A paid or failed one changes only by being reopened or, if it's due, by joining a run.

**The waiting list is fair,** however long it is.
- A claim becomes reserved only if no earlier one is left waiting, and the first waiting claim always needs more than is available.
- A deposit, or a call about one claim, can do nothing to any other claim but reserve it. So nobody loses a reservation to it.

**A payout is sent once.**
- A new run takes every due claim. It changes nothing else about any claim, and no total but `due`. A repeated run changes nothing.
- `due` is the sum of the payouts that no run has taken, and `paid` equals `due` plus all runs' totals. Each line of a run has the count and the sum of its contractor's claims in that run.
- A run, and every claim in it, never changes afterwards.

**Putting a mistake right does no harm.**
- A reopened claim is open again with the same quote, and its payout is back in the fund. The undone inspection and its payout are added to the end of `voided`, which changes in no other way.
- Lack of room never stops a due claim being reopened. That's the only time that an amount changes. It falls only as far as the cap requires, and never below the payout being undone.
- An inspection or a reopening that gives `voided` takes effect at most once, whatever changes come between its copies. One that's refused changes nothing.
- A correction moves an open claim, and the amount that it holds, to the dwelling that was given. It changes nothing else about any claim, any other dwelling or the fund. Sending the reference that a claim already has changes nothing.

**Contractors are kept apart.**
- Only the office, an inspector or a claim's own contractor can look it up. A list has only claims that its caller may see and that match every filter given, and no more than `limit`.
- A contractor who looks up a claim is shown nothing from anyone else's, apart from its own `position` on the waiting list. Cancelling another's claim is refused just as if it didn't exist.
- A contractor who looks up a run is shown nothing from anyone else's line. That the `total` it sees is its own, and not the whole run's, is only tested.

**A good call isn't refused.** Once a call has been signed in and read, a deposit, claim, inspection, cancellation, run, reopening or correction is accepted exactly when SPEC.md's rules and limits allow it, and saves what it was given.

The proofs don't rule out a call that crashes or runs out of time or memory, and they trust the store's library to save the data. They don't cover sign-in, which roles may use a route, the reading of a request, which error a refusal gets, or whether a reply shows the saved figures correctly. The next two sections say what's checked or tested instead.

## What's checked on every change
These aren't proved, but a change that broke one would be refused, and would save nothing.
- Only the office deposits, makes a payment run, reopens a claim or corrects its dwelling. Only contractors claim, each in their own name. Only an inspector inspects, and the name that's saved is theirs. Only a claim's contractor or the office cancels it.
- The total that was approved for a run is the sum of that run's payouts.
- No total goes below 0.

## What's only tested
`stet test --scripts` tests these.
- Routes pass on what was sent, and reply with what was saved. That includes positions, where a page starts and ends, that a list or a run leaves nothing out, and which refusal comes first. Generated calls by every role are compared with a plain model of SPEC.md.
- Just the well-formed tokens in TOKENS sign in, and each route refuses strangers and the wrong roles, whether it's called directly or through a proxy.
- Beyond what's proved above, no reply tells a contractor more about another's claims than SPEC.md allows. The same calls are made on two servers that differ only in what's private, and the contractor has to get the same replies from both.
- Calls that are made at once take effect one at a time, even when they race for the same claim, money, room or element.
- After a kill, a power loss or a disk fault, every acknowledged change is there, and no change is half done.
- The built program works at its real limits, such as 100,000 claims, even if it's killed while it reserves or sends them. slow/largest_claims.py does the reserving and sending with five undone inspections on each claim. It takes five minutes, so it's run by hand.
- Data from before there were payment runs still opens, and its claims can be sent, corrected and reopened.
- The examples on this page give the replies that are shown.

## Where things are
| Path | What it has |
|-|-|
| src/rebate.stet | The arithmetic |
| src/claims.stet, src/totals.stet | The stored records, and the steps that a claim may take |
| src/state.stet | The stored tables. The files in src/state/ are its parts |
| src/state/reads.stet | What callers may read |
| src/state/changes.stet, waiting_list.stet, runs.stet | The changes |
| src/state/rules.stet | The rules that every change has to pass |
| src/state/specs.stet, privacy.stet, late_copies.stet | Definitions and proofs, which never run |
| src/routes.stet, callers.stet, input.stet, replies.stet, refusal.stet | The HTTP side |
| src/*.tests | The tests. They share clients.tests, examples.tests and model.tests |
| test/, slow/ | Scripts that drive the built program. They share test/harness.py |
| proofs/found/ | The proofs that took a long search, which `stet prove` writes |
