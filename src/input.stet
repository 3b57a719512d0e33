// Reads what a caller sent. The server library's typed inputs don't fit SPEC.md, under which the
// last of a repeated key counts, and any missing field comes before any invalid one.
import json
import url
import server/http
import ./claims { Filter, Status }
import ./refusal { Refusal }
import ./values { AfterId, Area, Measurements, PageSize, Ref, Resistance, VoidedCount }

pub const max_body = 4096

// A JSON object that has all of its route's fields.
pub type Fields { doc: json.Doc }

pub fn Fields.read(body: http.Body, required: [Str]) -> Fields {
  options = json.Options { allow_duplicates: true, from_request: true, max_depth: max_body }
  doc = json.parse_with(body.bytes, options) catch _ { fail Refusal.bad_json.error() }
  if doc.root().value() is not :object(_) { fail Refusal.bad_json.error() }
  if required.any(name => doc.root().get(name) is none) { fail Refusal.missing_field.error() }
  Fields { doc }
}

pub fn Fields.text(self, name: Str) -> Str { valid(@doc.at(name).as_text()) }

pub fn Fields.int(self, name: Str) -> Int {
  :number(written) = @doc.at(name).value() else fail Refusal.invalid_field.error()
  valid(written.to_int())
}

pub fn Fields.measurements(self) -> Measurements {
  Measurements {
    area: valid(Area.of(@int("area"))),
    r_before: valid(Resistance.of(@int("r_before"))),
    r_after: valid(Resistance.of(@int("r_after"))),
  }
}

// Reads the id in a path, which is in decimal without leading zeros.
pub fn claim_id(sent: Str) -> Int {
  if sent.starts_with("0") { fail Refusal.not_found.error() }
  sent.bytes.parse_digits(10) else fail Refusal.not_found.error()
}

// Reads the dwelling or the ref in a path. One that can't be decoded is an invalid field, and not a
// missing path.
pub fn reference(segment: http.Later<Text>) -> Text {
  segment.read() catch _ { fail Refusal.invalid_field.error() }
}

fn query_of(request: http.Request) -> Map<Text, Text> {
  (_, query) = request.target().cut('?')
  var sent = Map<Text, Text>()
  for param in url.parse_query(query else "") { sent[param.name] = param.value }
  sent
}

// Reads the query of an inspection or a reopening.
pub fn voided_seen(request: http.Request) -> VoidedCount? {
  sent = query_of(request)
  digits = try sent.get("voided")
  valid(VoidedCount.of(number(digits)))
}

// Reads the query of GET /claims.
pub fn filter(request: http.Request) -> Filter {
  sent = query_of(request)
  var wanted = Filter {}
  if sent.get("status") is some(name) { wanted.status = valid(Status.from_name(name)) }
  if sent.get("payment") is some(ref) { wanted.payment = valid(Ref.of(ref)) }
  if sent.get("due") is some(word) {
    if word != "true" { fail Refusal.invalid_field.error() }
    wanted.is_due_only = true
  }

  if sent.get("after") is some(digits) { wanted.after = valid(AfterId.of(number(digits))) }
  if sent.get("limit") is some(digits) { wanted.limit = valid(PageSize.of(number(digits))) }
  wanted
}

fn number(digits: Str) -> Int { valid(digits.bytes.parse_digits(10)) }

// Refuses the call if a value didn't have the right type, form or range.
pub fn valid<T>(take value: T?) -> T { value else fail Refusal.invalid_field.error() }
