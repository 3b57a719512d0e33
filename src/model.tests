// A slow, plain model of SPEC.md's rules, which calls none of the server's code. It keeps only the
// deposits and the claims, and works out every total afresh.
import json
import ./clients { client }

// Each type has few values, so that generated calls often meet.
pub type Contractor = ann | bob
pub type Canceller = ann | bob | office
pub type Inspector = inspector1 | inspector2
pub type Viewer = ann | bob | office | inspector1 | inspector2
pub type Stage = waiting | reserved | paid | failed | cancelled
pub type Home = Int where 1 <= it <= 2
pub type Id = Int where 1 <= it <= 5
pub type RefNumber = Int where 1 <= it <= 4
pub type After = Int where 0 <= it <= 9
pub type Limit = Int where 1 <= it <= 4
pub type Seen = Int where 0 <= it <= 2  // the query parameter `voided`

// The parameters of a list. One that's none isn't sent.
pub data Query {
  status: Stage? = none,
  payment: RefNumber? = none,
  is_due_only: Bool = false,
  after: After? = none,
  limit: Limit? = none,
}

pub table Part | rate: Int | minimum: Int {
  roof         | 220       | 600
  wall         | 480       | 300
  floor        | 310       | 250
}

pub table Job | area: Int | r_before: Int | r_after: Int {
  small       | 10        | 100           | 600
  odd         | 91        | 137           | 610
  large       | 200       | 50            | 700
  huge        | 10_000    | 0             | 2000
  thin        | 40        | 50            | 299
}

pub table Sum | cents: Int {
  small_roof  | 11_000
  modest      | 150_000
  one_cap     | 500_000
}

// The total of a payment run. Each is what one or two of the jobs above can pay.
pub table Total | cents: Int {
  small_roof    | 11_000
  two_roofs     | 22_000
  odd_roof      | 94_694
  small_wall    | 24_000
}

pub type Call =
  | deposit(RefNumber, Sum)
  | submit(Contractor, Home, Part, Job)
  | cancel(Canceller, Id)
  | inspect(Inspector, Id, Job)
  | inspect_if(Seen, Inspector, Id, Job)
  | reopen(Id)
  | reopen_if(Seen, Id)
  | correct(Id, Home)
  | send_payment(RefNumber, Total)
  | fund
  | dwelling(Home)
  | show(Viewer, Id)
  | list(Viewer, Query)
  | payment(Viewer, RefNumber)

// Between them, these show all that the server has, but for the lines of runs 3 and 4.
pub const reads: List<Call> = [
  :fund,
  :dwelling(1),
  :dwelling(2),
  :list(:office, Query {}),
  :payment(:office, 1),
  :payment(:office, 2),
]

pub data Answer { status: Int, body: Text }

fn Query.target(self) -> Text {
  var sent = List<Text>()
  if @status is some(status) { sent.push("status={status}") }
  if @payment is some(ref) { sent.push("payment=d{ref}") }
  if @is_due_only { sent.push("due=true") }
  if @after is some(after) { sent.push("after={after}") }
  if @limit is some(limit) { sent.push("limit={limit}") }
  if sent.is_empty() { "/claims" } else { "/claims?" + sent.join("&") }
}

// Makes the call on the real server.
pub fn send(call: Call) -> Answer? {
  reply = match call {
    :deposit(ref, sum) => clients.deposit("d{ref}", sum.cents)
    :submit(who, home, part, job) =>
      clients.submit(who.name, "H{home}", part.name, job.area, job.r_before, job.r_after)
    :cancel(who, id) => clients.cancel(who.name, id)
    :inspect(who, id, job) => clients.inspect(who.name, id, job.area, job.r_before, job.r_after)
    :inspect_if(seen, who, id, job) =>
      clients.inspect(who.name, id, job.area, job.r_before, job.r_after, seen)
    :reopen(id) => clients.reopen(id)
    :reopen_if(seen, id) => clients.reopen(id, seen)
    :correct(id, home) => clients.correct(id, "H{home}")
    :send_payment(ref, total) => clients.send_payment("d{ref}", total.cents)
    :fund => client("ann").get("/fund")
    :dwelling(home) => client("bob").get("/dwellings/H{home}")
    :show(who, id) => client(who.name).get("/claims/{id}")
    :list(who, query) => client(who.name).get(query.target())
    :payment(who, ref) => client(who.name).get("/payments/d{ref}")
  }

  // With no reply or a 5xx, the caller can't tell what happened.
  if reply.end is :status(status) and status < 500 {
    Answer { status, body: reply.body }
  } else {
    none
  }
}

data Entry {
  contractor: Text,
  home: Int,
  part: Part,
  job: Job,
  amount: Int,
  status: Text = "waiting",
  payout: Int = 0,
  inspected: (Inspector, Job)? = none,
  run: Int? = none,
  voided: List<Text> = [],  // as JSON
}

pub type Model { deposits: Map<Int, Int> = Map(), entries: List<Entry> = [] }

pub fn Model.new() -> Model { Model {} }

fn quote(part: Part, job: Job) -> Int {
  gain = min(job.r_after - job.r_before, 500)
  if gain <= 0 or job.r_after < part.minimum { 0 } else { job.area * part.rate * gain / 100 }
}

fn refused(status: Int, word: Str) -> Answer {
  Answer { status, body: json.object().put("error", word).finish() }
}

fn Entry.is_open(self) -> Bool { @status == "waiting" or @status == "reserved" }

fn Entry.is_due(self) -> Bool { @status == "paid" and @run is none }

fn Entry.is_shown_to(self, who: Str) -> Bool {
  ["office", "inspector1", "inspector2"].has(who) or @contractor == who
}

fn Model.shows(self, who: Str, id: Int) -> Bool {
  id <= @entries.size and @entries[id - 1].is_shown_to(who)
}

fn Model.is_out_of_date(self, seen: Int, id: Int) -> Bool {
  id <= @entries.size and @entries[id - 1].voided.size != seen
}

fn Model.deposited(self) -> Int { @deposits.values().sum() }
fn Model.paid(self) -> Int { @entries.sum(e => e.payout) }
fn Model.due(self) -> Int { @entries.filter(e => e.is_due()).sum(e => e.payout) }

fn Model.reserved(self) -> Int {
  @entries.filter(e => e.status == "reserved").sum(e => e.amount)
}

fn Model.available(self) -> Int { @deposited() - @paid() - @reserved() }
fn Model.paid_at(self, home: Int) -> Int { @entries.filter(e => e.home == home).sum(e => e.payout) }

fn Model.held_at(self, home: Int) -> Int {
  @entries.filter(e => e.home == home and e.is_open()).sum(e => e.amount)
}

fn Model.room_at(self, home: Int) -> Int { 500_000 - @paid_at(home) - @held_at(home) }

fn Model.promote(edit self) {
  for at in 0..@entries.size {
    if @entries[at].status != "waiting" { continue }
    if @entries[at].amount > @available() { break }
    @entries[at].status = "reserved"
  }
}

// The second half of P4.
pub fn Model.is_sound(self) -> Bool {
  head = @entries.first_where(e => e.status == "waiting")
  @available() >= 0
    and @entries.all(e => @room_at(e.home) >= 0)
    and (head.map(e => e.amount > @available()) else true)
}

fn job_json(job: Job) -> Text {
  "\"area\":{job.area},\"r_before\":{job.r_before},\"r_after\":{job.r_after}"
}

fn Model.claim_json(self, id: Int) -> Text {
  e = @entries[id - 1]
  place = @entries[..id].count(other => other.status == "waiting")
  position = if e.status == "waiting" { "{place}" } else { "null" }
  inspection = if e.inspected is some((who, job)) {
    "\{\"inspector\":\"{who}\",{job_json(job)}}"
  } else {
    "null"
  }

  payment = if e.run is some(ref) { "\"d{ref}\"" } else { "null" }
  "\{\"id\":{id},\"contractor\":\"{e.contractor}\",\"dwelling\":\"H{e.home}\","
    + "\"element\":\"{e.part}\",{job_json(e.job)},\"quote\":{quote(e.part, e.job)},"
    + "\"amount\":{e.amount},\"status\":\"{e.status}\",\"position\":{position},"
    + "\"payout\":{e.payout},\"inspection\":{inspection},\"payment\":{payment},"
    + "\"voided\":[{e.voided.join(",")}]}"
}

// Makes the call on the model.
pub fn Model.answer(edit self, call: Call) -> Answer {
  match call {
    :deposit(ref, sum) => @deposit(ref, sum.cents)
    :submit(who, home, part, job) => @submit(who.name, home, part, job)
    :cancel(who, id) => @cancel(who, id)
    :inspect_if(seen, _, id, _) | :reopen_if(seen, id) if @is_out_of_date(seen, id) =>
      refused(409, "out_of_date")
    :inspect(who, id, job) | :inspect_if(_, who, id, job) => @inspect(who, id, job)
    :reopen(id) | :reopen_if(_, id) => @reopen(id)
    :correct(id, home) => @correct(id, home)
    :send_payment(ref, total) => @send_payment(ref, total.cents)
    :fund => {
      body = json.object()
        .put("deposited", @deposited())
        .put("paid", @paid())
        .put("due", @due())
        .put("reserved", @reserved())
        .put("available", @available())
        .put("waiting_count", @entries.count(e => e.status == "waiting"))
      Answer { status: 200, body: body.finish() }
    }
    :dwelling(home) => {
      body = json.object()
        .put("dwelling", "H{home}")
        .put("cap", 500_000)
        .put("paid", @paid_at(home))
        .put("held", @held_at(home))
        .put("room", @room_at(home))
      Answer { status: 200, body: body.finish() }
    }
    :show(who, id) => if @shows(who.name, id) {
      Answer { status: 200, body: @claim_json(id) }
    } else {
      refused(404, "not_found")
    }
    :list(who, query) => @list(who, query)
    :payment(who, ref) => {
      seen = @entries.filter(e => e.run == ref and e.is_shown_to(who.name))
      if seen.is_empty() { return refused(404, "not_found") }
      Answer { status: 200, body: run_json(ref, seen) }
    }
  }
}

fn Model.list(self, who: Viewer, query: Query) -> Answer {
  var matching = List<Int>()
  for id in (query.after else 0) + 1..=@entries.size {
    e = @entries[id - 1]
    if query.status is some(status) and status.name != e.status { continue }
    if query.payment is some(ref) and e.run != ref { continue }
    if query.is_due_only and not e.is_due() { continue }
    if @shows(who.name, id) { matching.push(id) }
  }

  limit: Int = query.limit else 50
  listed = matching.first_items(limit).map(id => @claim_json(id)).join(",")
  next = if matching.size > limit { "{matching[limit - 1]}" } else { "null" }
  Answer { status: 200, body: "\{\"claims\":[{listed}],\"next\":{next}}" }
}

fn Model.deposit(edit self, ref: Int, cents: Int) -> Answer {
  body = json.object().put("ref", "d{ref}").put("amount", cents).finish()
  if @deposits.get(ref) is some(known) {
    return if known == cents { Answer { status: 200, body } } else { refused(409, "ref_conflict") }
  }

  @deposits[ref] = cents
  @promote()
  Answer { status: 201, body }
}

fn Model.submit(edit self, contractor: Str, home: Int, part: Part, job: Job) -> Answer {
  if quote(part, job) == 0 { return refused(422, "not_eligible") }
  if @entries.any(e => e.home == home and e.part == part and (e.is_open() or e.status == "paid")) {
    return refused(409, "duplicate_claim")
  }

  if @room_at(home) == 0 { return refused(409, "dwelling_cap") }
  amount = min(quote(part, job), @room_at(home))
  @entries.push(Entry { contractor, home, part, job, amount })
  @promote()
  Answer { status: 201, body: @claim_json(@entries.size) }
}

fn Model.cancel(edit self, who: Canceller, id: Int) -> Answer {
  if not @shows(who.name, id) { return refused(404, "not_found") }
  if not @entries[id - 1].is_open() { return refused(409, "wrong_state") }
  @entries[id - 1].status = "cancelled"
  @promote()
  Answer { status: 200, body: @claim_json(id) }
}

fn Model.inspect(edit self, who: Inspector, id: Int, job: Job) -> Answer {
  if id > @entries.size { return refused(404, "not_found") }
  edit e = @entries[id - 1]
  if e.status != "reserved" { return refused(409, "wrong_state") }
  e.payout = min(e.amount, quote(e.part, job))
  e.status = if e.payout > 0 { "paid" } else { "failed" }
  e.inspected = (who, job)
  @promote()
  Answer { status: 200, body: @claim_json(id) }
}

// No test of the model has enough claims to reach a contractor's 200.
fn Model.reopen(edit self, id: Int) -> Answer {
  if id > @entries.size { return refused(404, "not_found") }
  was = @entries[id - 1]
  if was.status != "paid" and was.status != "failed" { return refused(409, "wrong_state") }
  if was.run is not none { return refused(409, "already_sent") }
  for at, other in @entries {
    is_rival = at != id - 1 and other.home == was.home and other.part == was.part
    if is_rival and (other.is_open() or other.status == "paid") {
      return refused(409, "duplicate_claim")
    }
  }

  room = @room_at(was.home)
  if was.status == "failed" and was.amount > room { return refused(409, "dwelling_cap") }
  if was.voided.size == 5 { return refused(409, "limit_reached") }

  (who, job) = was.inspected else panic("a paid or failed claim has been inspected")
  undone = "\{\"inspector\":\"{who}\",{job_json(job)},\"payout\":{was.payout}}"
  edit e = @entries[id - 1]
  if was.status == "paid" { e.amount = min(was.amount, room + was.payout) }
  e.voided.push(undone)
  e.status = "waiting"
  e.payout = 0
  e.inspected = none
  @promote()
  Answer { status: 200, body: @claim_json(id) }
}

// R15. Unlike the server, this moves the claim first, and then refuses if the dwelling has two
// claims for one element or is over its cap.
fn Model.correct(edit self, id: Int, home: Int) -> Answer {
  if id > @entries.size { return refused(404, "not_found") }
  if not @entries[id - 1].is_open() { return refused(409, "wrong_state") }

  var moved = copy self
  moved.entries[id - 1].home = home
  rivals = moved.entries.filter(e => e.home == home and e.part == @entries[id - 1].part)
  if rivals.count(e => e.is_open() or e.status == "paid") > 1 {
    return refused(409, "duplicate_claim")
  }

  if moved.room_at(home) < 0 { return refused(409, "dwelling_cap") }
  @entries = moved.entries
  Answer { status: 200, body: @claim_json(id) }
}

fn Model.send_payment(edit self, ref: Int, cents: Int) -> Answer {
  known = @entries.filter(e => e.run == ref)
  if not known.is_empty() {
    if known.sum(e => e.payout) != cents { return refused(409, "ref_conflict") }
    return Answer { status: 200, body: run_json(ref, known) }
  }

  if cents != @due() { return refused(409, "total_mismatch") }
  for edit e in @entries {
    if e.is_due() { e.run = ref }
  }

  Answer { status: 201, body: run_json(ref, @entries.filter(e => e.run == ref)) }
}

fn run_json(ref: Int, entries: [Entry]) -> Text {
  var lines = List<Text>()
  for name in ["ann", "bob"] {
    own = entries.filter(e => e.contractor == name)
    if own.is_empty() { continue }
    line = json.object().put("contractor", name).put("count", own.size)
    lines.push(line.put("total", own.sum(e => e.payout)).finish())
  }

  "\{\"ref\":\"d{ref}\",\"total\":{entries.sum(e => e.payout)},\"lines\":[{lines.join(",")}]}"
}

// Expects everything that can be read from the server to be as it is in the model.
pub fn Model.expect_on_server(edit self) {
  for call in reads { expect send(call) == @answer(call) }

  expect @is_sound()
}
