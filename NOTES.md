# Notes

## Open questions
- **Does the limit of 4,096 bytes cover a body that the route ignores?** We take it that it does, so
  a cancel or a GET with a longer body gets `too_large`.
- **Is HEAD a wrong method?** The table of routes doesn't list it, so it gets 405.
- **Should the server refuse to start if TOKENS lists a malformed token?** It starts, and that token
  gets `unauthorized`. The log warns only of one that's under 16 bytes.
- **Which names may TOKENS list?** A name ends at the first colon, so a caller whose name has one
  can't sign in. The server won't start if a name has a double quote, a control character or spaces
  around it, or is over 255 bytes.
- **Should a write with a good token, a cookie and another site's `Origin` go through?** SPEC.md
  implies so, but the server library takes it for a forgery, and it gets `unauthorized`. It does go
  through if its content type is JSON, or if HOSTS lists that site. The setting that turns the check
  off needs server/origins, which isn't part of this kit.
- **May the server library refuse an odd request ahead of SPEC.md's table?** A path over 4,096 bytes
  gets 414, where the table would give 401, 404 or 400. A `stet-owner` header that names anyone but
  the caller gets 412. No valid call needs either, so we've left them.
- **May the server library go beyond "Reach"?** It reads a few optional variables of its own, such
  as HOSTS, BACKUP_SENT and STET_MEMORY, reads the folder that BACKUP_SENT names if that's set, and
  draws random numbers for its own ids. No rule depends on any of those, so we've left them.

## Rules that must always hold
1. The office never promises or pays more money than was deposited, and no cent goes missing.
2. No dwelling gets more than its lifetime cap, or is paid twice for one element. A claim starts out
   open, with the quote of R1 and the amount of R4.
3. Nobody jumps the waiting list, and nobody is kept waiting at its head when the money is there.
4. A contractor is paid what the measured work earns, up to the amount reserved, and only once. A
   claim that's paid, failed or cancelled never changes.
5. A deposit counts once, however often it's sent.
6. Only the office deposits and only inspectors inspect. A contractor can't see or cancel another's
   claim, and learns of it only through ids, totals, positions, promotions and R4's refusals.
7. A change that was acknowledged is never lost, and none is ever half done.

## Other rules
- An `idempotency-key` header is ignored. A repeated call is judged by R4, R7, R8 and R10 alone.
- `-0` is the number 0, and `after` and `limit` may have leading zeros. A body that begins with a
  byte-order mark gets `bad_json`.
- A path is matched after percent-decoding. A final or doubled slash gets `not_found`.
- Any `Host` is served, unless the operator lists some in HOSTS. Wrong tokens are never slowed down.
- A 405 has an `allow` header.
- A failure that SPEC.md has no word for keeps the server library's status and word, in the usual
  error body. Examples are a full disk (507) and overload (503). After a 5xx, a change may have been
  saved, so read before you retry.
- PORT defaults to 8080, and DATA to `data`. The server won't start without TOKENS.
