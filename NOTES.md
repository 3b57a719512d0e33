# Notes

## Rules that must always hold
1. The office never promises or pays more money than was deposited, and no cent goes missing. Every
   payout is due or in exactly one run, so `paid` equals `due` plus all runs' totals.
2. No dwelling gets more than its lifetime cap, or is paid twice for one element.
3. A claim starts out open, with the quote of R1 and the amount of R4. Its contractor is paid what
   the measured work earns, up to the amount reserved, and only once.
4. Nobody jumps the waiting list, and nobody is kept waiting at its head when the money is there.
   A reopened claim takes its place by id, and nobody loses a reservation to it.
5. A claim that's paid, failed or cancelled never changes, except to join a payment run or be
   reopened. A run, and every claim in it, never changes afterwards. An inspection that's undone
   stays in its claim's `voided` for good.
6. Lack of room never stops the office reopening a due claim. That's the only time that an amount
   changes, and it falls only as far as the cap requires, and never below the payout being undone.
7. A correction changes its claim's dwelling, and nothing else about any claim or the fund.
8. A deposit, or an inspection or reopening that gives `voided`, takes effect at most once, however
   often or late it's sent.
9. Only the office deposits, makes payment runs, reopens and corrects, and only inspectors inspect. A
   contractor can't see or cancel another's claim, or see another's line in a run. It learns of
   another's claim only through ids, totals, positions, promotions and R4's refusals.
10. A change that was acknowledged is never lost, and none is ever half done.

## Other rules

### Requests
- A refusal doesn't use up a `voided` number, so a late copy of a refused call can still take effect,
  once, if R7 or R14 allows it by then.
- An `idempotency-key` header is ignored.
- `-0` in a body is the number 0, and `after`, `limit` and `voided` may have leading zeros. A body
  that begins with a byte-order mark gets `bad_json`.
- The limit of 4,096 bytes also covers a body that the route ignores, so a cancel, a reopening or a
  GET with a longer one gets `too_large`.
- A path is matched after percent-decoding. A final or doubled slash gets `not_found`.
- A 405 has an `allow` header. HEAD is a wrong method, and gets 405.

### Refusals that the server library makes
- A request whose head the library won't accept is refused ahead of SPEC.md's table, with or without
  a token. These are the known cases, and the library may have others:
  - 400 `bad_http` for malformed HTTP, such as a malformed header or no `Host`.
  - 414 `long_address` for a path over 4,096 bytes.
  - 417 `bad_expect` for an `expect` header that it doesn't know, such as `expect: foo`.
  - 421 `other_host` if the operator lists names in HOSTS, and the request is for another. Without
    HOSTS, any `Host` is served.
  - 431 `large_head` for headers of over 32 KB in all, or for more than 100 of them.
  - 501 `bad_coding` for a transfer coding other than `chunked`.
  - 505 `bad_version` for another version of HTTP, such as 2.0.
- A signed-in caller whose `stet-owner` header names anyone else gets 412 `bad_condition`, ahead of
  the rest of the table.
- A write with a good token and a cookie is taken for a forgery, and gets `unauthorized`, if it seems
  to come from another site's page. It does if `sec-fetch-site` is `same-site` or `cross-site`, even
  with no `Origin`, or if that header is absent and `Origin` is another site's. The write is let
  through if HOSTS lists its `Origin`, or if it has a content type that a form can't send, such as
  JSON. Having no content type isn't enough.
- Any other failure that SPEC.md has no word for keeps the library's status and word, in the usual
  error body. Examples are a full disk (507) and overload (503). After a 5xx, a change may have been
  saved, so read before you retry.

### Settings
- PORT defaults to 8080, and DATA to `data`. The server won't start without TOKENS.
- The server starts even if TOKENS lists a malformed token, and the log warns only of one that's
  under 16 bytes. Wrong tokens are never slowed down.
- A name in TOKENS ends at the first colon, so a caller whose name has one can't sign in. The server
  won't start if a name has a double quote, a control character or spaces around it, or is over 255
  bytes.
- Beyond SPEC.md's "Reach", the server library reads a few optional variables of its own, such as
  HOSTS, BACKUP_SENT and STET_MEMORY, reads the folder that BACKUP_SENT names if that's set, and
  draws random numbers for its own ids. No rule may depend on any of those.
