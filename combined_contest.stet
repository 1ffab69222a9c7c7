// Looks up the fits in a contest of a pass that combines.

part of pairing

// These are made again for each call, since keeping them could take thousands of times the records'
// memory.
type Fits {
  // The side that's combined.
  side: Side,
  // Has every combination that fits one of the partners, and may have others.
  combinations: List<Combination>,
  // Without one, each question searches the combinations.
  listing: Listing? = none,
}

// The combinations that fit each partner, and the partners that each record is in a fit with.
data Listing { by_partner: List<List<Size>>, by_record: List<List<Size>> }

// Returns none if the pass doesn't combine. A contest's combined records are all of one pool.
fn Contest.make_fits(self) -> Fits? {
  claim @answers_from(result)

  combining = try @combining
  spans = @spans(combining.side)
  combinations = combining.combinations(positions_below(spans.size), spans, @tolerances)
  Fits { side: combining.side, combinations }
}

// Does just once the work that this side's contenders would share.
fn Contest.make_fits_for_all(self, side: Side) -> Fits? {
  claim @answers_from(result)

  var fits = try @make_fits()

  // The contest's own index of the partners is shaped for the windows of single records. Those of
  // combinations lie elsewhere, and could each have to look through all of it.
  windows = fits.combinations.map(each => each.window[..])
  partners = Index(copy @spans(fits.side.other()), @tolerances.size, windows)
  spec all = fits.combinations
  fits.combinations.retain(each => partners.has_inside(each.window))
  prove every each in all {
    every partner in 0..partners.spans.size {
      if @fits(each.members, partner) {
        any kept in fits.combinations { kept.members == each.members }
      }
    }
  }

  // A pool has at most a few hundred records, so each can search, but there can be any number of
  // partners. Only their standings are worth a listing, and they have every fit in them anyway.
  if side != fits.side { fits.listing = @list_fits(fits, partners) }

  fits
}

fn Contest.list_fits(self, fits: Fits, partners: Index) -> Listing {
  proved require @has_combinations(fits), partners.axes == @tolerances.size
  proved require identical(partners.spans, @spans(fits.side.opposite()))

  claim @has_listing(fits, result)

  by_combination = fits.combinations.map(each => partners.inside(each.window))
  by_partner = transposed(by_combination, partners.spans.size)
  prove every partner, fitting in by_partner { @are_fitting(fits, [partner], fitting) }
  records = List.filled_by(by_partner.size, at => @records_fitting(fits, at, by_partner[at]))
  Listing { by_partner, by_record: transposed(records, @contenders(fits.side).size) }
}

// The combinations that fit the partner.
fn Contest.fitting(self, fits: Fits, partner: Size) -> List<Size> {
  proved require @has_fits(fits), partner < @listed(fits.side.opposite()).size

  claim @are_fitting(fits, [partner], result)

  if fits.listing is some(listing) { return listing.by_partner[partner] }
  @fitting_any(fits, [partner])
}

// The combinations without the record that fit any of its partners.
fn Contest.fitting_without(self, fits: Fits, record: Size, partners: [Size]) -> List<Size> {
  proved require @has_fits(fits), partners == @linked_to(fits.side, record)

  claim @are_against(fits, record, result)

  @fitting_any(fits, partners).filter(at => not fits.combinations[at].members.has(record))
}

fn Contest.fitting_any(self, fits: Fits, partners: [Size]) -> List<Size> {
  proved require @has_combinations(fits)
  proved require every partner in partners { partner < @listed(fits.side.opposite()).size }

  claim @are_fitting(fits, partners, result)

  spans = @spans(fits.side.other())
  entries = partners.map(position => Entry { position, spans: spans[position] })
  tree = Tree(entries, @tolerances.size, fits.combinations.map(each => each.window[..]))

  // The tree has an entry inside a combination's window just if one of the partners fits it.
  prove every each in fits.combinations {
    (any entry in tree.entries() { lies_inside(entry.spans, each.window) })
      == any partner in partners { @fits(each.members, partner) }
  }

  var fitting = List<Size>()
  for at, each in fits.combinations {
    if tree.has_inside(each.window) { fitting.push(at) }
  }

  fitting
}

// The records that are in a fit with the partner, given the combinations that fit it.
fn Contest.records_fitting(self, fits: Fits, partner: Size, fitting: [Size]) -> List<Size> {
  proved require @has_combinations(fits), @are_fitting(fits, [partner], fitting)

  claim every record in result { record < @listed(fits.side).size }
  claim every record: Size { result.has(record) == @share_a_fit(record, partner) }

  union_of(fitting.map(at => fits.combinations[at].members[..]), @contenders(fits.side).size)
}

// The partners that are in a fit with any of these records, in order.
fn Contest.partners_of(self, fits: Fits, records: [Size]) -> List<Size> {
  proved require @has_fits(fits), every record in records { record < @listed(fits.side).size }

  spec count = @listed(fits.side.opposite()).size

  claim is_in_order(result) and every partner in result { partner < count }
  claim every partner in 0..count {
    result.has(partner) == any record in records { @share_a_fit(record, partner) }
  }

  if fits.listing is some(listing) {
    return union_of(records.map(at => listing.by_record[at][..]), listing.by_partner.size)
  }

  chosen = Set<Int>.of(records)
  var windows = List<List<Span>>()
  for each in fits.combinations {
    if each.members.any(at => chosen.has(at)) { windows.push(each.window) }
  }

  partners = @lookup(fits.side.other()).index.inside_any(windows)
  spec having = fits.combinations.filter(each => each.members.any(at => chosen.has(at)))
  prove identical(windows, having.map(each => each.window))
  prove every partner in 0..count {
    partners.has(partner)
      == any each in having { @fits(Choice { members: each.members }.members, partner) }
  }

  prove every choice: Choice {
    every partner in 0..count {
      if @fits(choice.members, partner) and any at in choice.members { chosen.has(at) } {
        partners.has(partner)
      }
    }
  }

  partners
}

// The positions that are in any of the lists, in order. One may be in hundreds of them, which would
// make a Set slow.
fn union_of(lists: [[Int]], size: Size) -> List<Size> {
  proved require every list in lists { are_in_range(list, size) }

  claim is_in_order(result) and every position in result { position < size }
  claim every position in 0..size {
    result.has(position) == any list in lists { list.has(position) }
  }

  var is_listed = List.filled(size, false), positions = List<Size>()
  for list in lists {
    for position in list { is_listed[position] = true }
  }

  prove every position, mark in is_listed {
    mark == any list in lists { list.has(position) }
  }

  for position in 0..size {
    if is_listed[position] { positions.push(position) }
  }

  positions
}
