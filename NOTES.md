# Notes

## Open questions
- **Does the limit of 4,096 bytes cover a body that the route ignores?** We take it that it does, so
  a cancel or a GET with a longer body gets `too_large`.
- **Is HEAD a wrong method?** The table of routes doesn't list it, so it gets 405.

## Rules that must always hold
1. The office never promises or pays more money than was deposited, and no cent goes missing.
2. No dwelling gets more than its lifetime cap, or is paid twice for one element.
3. Nobody jumps the waiting list, and nobody is kept waiting at its head when the money is there.
4. A contractor is paid what the measured work earns, up to the amount reserved, and only once. A
   claim that's paid, failed or cancelled never changes.
5. A deposit counts once, however often it's sent.
6. Only the office deposits and only inspectors inspect. A contractor can't see or cancel another's
   claim.
7. A change that was acknowledged is never lost, and none is ever half done.

## Other rules
- An `idempotency-key` header is ignored. A repeated call is judged by R4, R7, R8 and R10 alone.
