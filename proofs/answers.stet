// Terms for the proof that a contest gives the right candidates and rivals.

part of pairing

spec fn Contest.answers_from(self, fits: Fits?) -> Bool {
  if fits is some(made) { @has_fits(made) } else { @combining is none }
}

spec fn Contest.has_fits(self, fits: Fits) -> Bool {
  @has_combinations(fits)
    and if fits.listing is some(listing) { @has_listing(fits, listing) } else { true }
}

// Whether each combination has its true window, and none that fits a partner is missing.
spec fn Contest.has_combinations(self, fits: Fits) -> Bool {
  @combined_side() == fits.side
    and (every each in fits.combinations {
      are_in_range(each.members, @listed(fits.side).size)
        and each.window.size == @tolerances.size
        and every partner, spans in @spans(fits.side.opposite()) {
          lies_inside(spans, each.window) == @fits(each.members, partner)
        }
    })
    and every choice: Choice {
      every partner in 0..@listed(fits.side.opposite()).size {
        if @fits(choice.members, partner) {
          any each in fits.combinations { each.members == choice.members }
        }
      }
    }
}

spec fn Contest.has_listing(self, fits: Fits, listing: Listing) -> Bool {
  count = @listed(fits.side.opposite()).size
  listing.by_partner.size == count
    and listing.by_record.size == @listed(fits.side).size
    and (every partner, fitting in listing.by_partner { @are_fitting(fits, [partner], fitting) })
    and every record, partners in listing.by_record {
      (every partner in partners { partner < count })
        and every partner in 0..count { partners.has(partner) == @share_a_fit(record, partner) }
    }
}

// Whether these are the positions of just the combinations that fit one of the partners.
spec fn Contest.are_fitting(self, fits: Fits, partners: [Int], positions: [Size]) -> Bool {
  (every at in positions { at < fits.combinations.size }) and every at, each in fits.combinations {
    positions.has(at) == any partner in partners { @fits(each.members, partner) }
  }
}

// Whether these are the positions of just the combinations that are the record's rivals.
spec fn Contest.are_against(self, fits: Fits, record: Int, positions: [Size]) -> Bool {
  (every at in positions { at < fits.combinations.size }) and every at, each in fits.combinations {
    positions.has(at) == @is_against(fits.side, record, each.members)
  }
}

spec fn Contest.are_candidates_at(self, side: Side, at: Int, found: [Size], fits: Fits?) -> Bool {
  if fits is some(made) and made.side != side { return @are_fitting(made, [at], found) }
  found == @linked_to(side, at)
}

spec fn Contest.are_rivals_at(self, side: Side, at: Int, found: [Size], fits: Fits?) -> Bool {
  if fits is some(made) and made.side == side { return @are_against(made, at, found) }
  found == @competing_with(side, at)
}

spec fn Contest.are_positions(self, side: Side, positions: [Size], fits: Fits?) -> Bool {
  size = if fits is some(made) and made.side == side {
    made.combinations.size
  } else {
    @listed(side).size
  }

  every at in positions { at < size }
}

spec fn Contest.are_names_of(
  self,
  side: Side,
  positions: [Size],
  found: [List<Text>],
  fits: Fits?,
) -> Bool {
  if fits is some(made) and made.side == side {
    return (every ids in found {
      any at, each in made.combinations { positions.has(at) and ids == @ids_at(side, each.members) }
    })
      and every at, each in made.combinations {
        if positions.has(at) {
          any ids in found { ids == @ids_at(side, each.members) }
        }
      }
  }

  found == @chosen(side, positions)
}

proof fn are_all_candidates(contest: Contest, side: Side, at: Int, found: [Size]) {
  count = contest.listed(side.opposite()).size
  linked = contest.linked_to(side, at)

  require is_in_order(found), every other in found { other < count }
  require every other in 0..count { found.has(other) == contest.links(side, at, other) }

  claim found == linked

  // Both lists are in order, and each has all of the other's positions.
  prove every other in found { linked.has(other) }
  prove every other in linked { found.has(other) }
  same_members_sorted(found, linked, (a, b) => a < b)
}

proof fn are_all_rivals(contest: Contest, side: Side, at: Int, found: [Size]) {
  count = contest.listed(side).size
  competing = contest.competing_with(side, at)

  require is_in_order(found), every other in found { other < count }
  require every other in 0..count { found.has(other) == contest.are_rivals(side, at, other) }

  claim found == competing

  // Both lists are in order, and each has all of the other's positions.
  prove every other in found { competing.has(other) }
  prove every other in competing { found.has(other) }
  same_members_sorted(found, competing, (a, b) => a < b)
}
