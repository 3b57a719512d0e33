# Retrofit Rebate Reservation Office

An HTTP service that shares out a limited fund for home insulation. The office deposits money, contractors reserve a rebate before they start work, and inspectors record what was installed, which fixes the payout. SPEC.md has the routes and the rules, and NOTES.md has what it leaves open.

## Running it

    stet build
    PORT=8080 DATA=data TOKENS=office:[REDACTED],ann:[REDACTED],inspector1:[REDACTED] tmp/main

Use long random tokens for real callers. While it runs:

    curl 127.0.0.1:8080/deposits -H 'authorization: Bearer [REDACTED]' -d '{"ref":"d1","amount":150000}'
    curl 127.0.0.1:8080/claims -H 'authorization: Bearer [REDACTED]' -d '{"dwelling":"H1","element":"roof","area":100,"r_before":100,"r_after":700}'
    curl 127.0.0.1:8080/claims/1/inspection -H 'authorization: Bearer [REDACTED]' -d '{"area":91,"r_before":137,"r_after":610}'
    curl 127.0.0.1:8080/fund -H 'authorization: Bearer [REDACTED]'

With 100,000 claims, a call takes a few milliseconds. One that reserves all of them at once takes about 2 seconds, and other writes wait for it.

## What's proved
- The quote follows R1, and the award, promotion and settlement functions keep P1, P2 and P3.
- The fund never pays and reserves more than was deposited, and no dwelling is paid and holds more than 500,000 cents.
- Every change keeps the totals of the fund, and of each dwelling, equal to the sums of their deposits and claims.
- A saved payout is the lesser of the claim's amount and the quote for its saved measurements.
- A saved deposit never changes. Nor does a claim's amount, or anything about a claim that's paid, failed or cancelled. No deposit or claim is deleted.
- Looking up a claim by its id succeeds just for the office, an inspector or that claim's contractor.

These proofs are about the calls that finish, and take the store's library on trust.

## What's checked on every change
A change that broke one of these would be refused, and would save nothing.
- Nobody jumps the waiting list, and the first waiting claim needs more than is available.
- An element of a dwelling has at most one open or paid claim.
- Only the office deposits, only contractors claim and only inspectors inspect. Only a claim's contractor or the office cancels it.
- No total goes below 0.

## What's only tested
- That routes pass on what was sent and reply with what was saved. That includes sign-in, lists, positions, a repeated deposit and the order of refusals. Generated calls are compared with a plain model (P4).
- Callers acting at once (P5), and kills, power losses and disk faults (P6).
- The limits. test/limits.py fills the built program to those on deposits and claims.

## Where things are
In src/, rebate.stet has the arithmetic, and totals.stet and claims.stet have the stored records. state.stet has the changes, and the rules that each must pass. routes.stet, callers.stet, input.stet, replies.stet and refusal.stet are the HTTP side.
