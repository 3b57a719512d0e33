// What callers may read: a claim, a list of claims, a dwelling's totals and a run's lines.
part of state

// R11. This is the only way for another module to get a claim.
pub fn State.claim_for(self, viewer: Str, id: Int) -> Claim {
  claim succeeds == (@claims.row(id) is some(row) and may_see(viewer, row.terms.contractor))
  claim if succeeds { @claims.row(id) == some(result) }

  if @claims.get(id) is some(row) and may_see(viewer, row.terms.contractor) { return row }
  fail Refusal.not_found.error()
}

// Returns the ids of the claims on a page of the viewer's list, and one more if there is one.
pub fn State.ids_for(self, viewer: Str, filter: Filter) -> List<Int> {
  claim result.size <= filter.limit + 1
  claim every id in result { @may_list(viewer, filter, id) }
  claim every i in 0..result.size {
    every j in i + 1..result.size { result[i] < result[j] }
  }

  (after, most) = (filter.after, filter.limit + 1)
  matching = match (filter.selection(), role_of(viewer)) {
    (:nothing, _) => return []

    // This needs no index, so its walk has a type of its own.
    (:all, :office | :inspector) => return @claims.all().after(after).limit(most).keys()
    (:with_status(status), :office | :inspector) =>
      @claims.all_with_key(it => it.status, status.name)
    (:due, :office | :inspector) => @claims.all_with_key(it => it.is_due, true)
    (:in_run(ref), :office | :inspector) => @claims.all_with_key(it => it.payment, ref)

    (:all, :contractor) => @claims.all_with_key(it => it.contractor, viewer)
    (:with_status(status), :contractor) =>
      @claims.all_with_key(it => it.contractor_and_status, (viewer, status.name))
    (:due, :contractor) => @claims.all_with_key(it => it.due_by_contractor, viewer)
    (:in_run(ref), :contractor) =>
      @claims.all_with_key(it => it.contractor_and_payment, (viewer, ref))
  }

  matching.after(after).limit(most).keys()
}

pub fn State.dwelling(self, ref: Str) -> Dwelling {
  claim result.paid == (@dwellings.row(ref)?.paid else 0)
  claim result.held == (@dwellings.row(ref)?.held else 0)

  @dwellings.get(ref) else Dwelling.new()
}

// R11 and R13. Returns the lines of a run that the viewer may see, in byte order of name.
pub fn State.lines_for(self, viewer: Str, ref: Str) -> List<(Text, Line)> {
  claim every (contractor, line) in result {
    @lines.row((ref, contractor)) == some(line) and may_see(viewer, contractor)
  }

  if role_of(viewer) is :contractor {
    own = @lines.get((ref, viewer)) else return []
    return [(viewer, own)]
  }

  @lines.all().under(ref).to_list().map((((_, contractor), line)) => (contractor, line))
}
