# Notes

## Open questions
1. Should a correction or a new claim be protected from late copies too? R16 covers only inspections
   and reopenings. A late copy of a correction can move an open claim back to a reference that the
   office has since replaced. A late copy of a claim makes a new one, if the first has since been
   cancelled, failed or corrected.

## Rules that must always hold
1. The office never promises or pays more money than was deposited, and no cent goes missing.
2. No dwelling gets more than its lifetime cap, or is paid twice for one element. A claim starts out
   open, with the quote of R1 and the amount of R4. Reopening or correcting a claim is no way round
   this rule or the first.
3. Nobody jumps the waiting list, and nobody is kept waiting at its head when the money is there.
   A reopened claim takes its place by id, and nobody loses a reservation to it.
4. A contractor is paid what the measured work earns, up to the amount reserved, and only once. A
   claim that's paid, failed or cancelled never changes, except to join a payment run or be reopened.
   An inspection that's undone stays in its claim's `voided` for good.
5. A deposit counts once, however often it's sent.
6. Only the office deposits, makes payment runs, reopens and corrects, and only inspectors inspect. A
   contractor can't see or cancel another's claim, or see another's line in a run. It learns of
   another's claim only through ids, totals, positions, promotions and R4's refusals.
7. A change that was acknowledged is never lost, and none is ever half done.
8. Every payout is due or in exactly one run, so `paid` equals `due` plus all runs' totals.
9. A run, and every claim in it, never changes afterwards.
10. A correction changes nothing about its claim but the dwelling. It changes no total of the fund
    and no other claim, so nobody gains or loses a place or a reservation by it.
11. Lack of room never stops the office reopening a due claim.
12. An amount changes only when its paid claim is reopened. It then falls only as far as the cap
    requires, and never below the payout being undone.
13. An inspection or reopening that gives `voided` takes effect at most once, however often or late
    it's sent.

## Other rules
- An amount that R4 cut to a mistyped dwelling's room stays cut after a correction.
- A refusal doesn't use up a `voided` number, so a late copy of a refused call can still take effect,
  once, if R7 or R14 allows it by then.
- No record is kept of the dwelling that a claim had before a correction.
- An `idempotency-key` header is ignored. A repeated call is judged by SPEC.md's rules alone.
- `-0` in a body is the number 0, and `after`, `limit` and `voided` may have leading zeros. A body
  that begins with a byte-order mark gets `bad_json`.
- A path is matched after percent-decoding. A final or doubled slash gets `not_found`.
- Any `Host` is served, unless the operator lists some in HOSTS. Wrong tokens are never slowed down.
- A 405 has an `allow` header. HEAD is a wrong method, and gets 405.
- The limit of 4,096 bytes also covers a body that the route ignores, so a cancel, a reopening or a
  GET with a longer one gets `too_large`.
- The server starts even if TOKENS lists a malformed token, and that token gets `unauthorized`. The
  log warns only of one that's under 16 bytes.
- A name in TOKENS ends at the first colon, so a caller whose name has one can't sign in. The server
  won't start if a name has a double quote, a control character or spaces around it, or is over 255
  bytes.
- A write with a good token, a cookie and another site's `Origin` is taken for a forgery, and gets
  `unauthorized`, unless its content type is JSON or HOSTS lists that site.
- Two refusals come ahead of SPEC.md's table. A path over 4,096 bytes gets 414, and a `stet-owner`
  header that names anyone but the caller gets 412.
- Beyond SPEC.md's "Reach", the server library reads a few optional variables of its own, such as
  HOSTS, BACKUP_SENT and STET_MEMORY, reads the folder that BACKUP_SENT names if that's set, and
  draws random numbers for its own ids. No rule may depend on any of those.
- A failure that SPEC.md has no word for keeps the server library's status and word, in the usual
  error body. Examples are a full disk (507) and overload (503). After a 5xx, a change may have been
  saved, so read before you retry.
- PORT defaults to 8080, and DATA to `data`. The server won't start without TOKENS.
