// Ties the bids that `select` weighs to the patterns that made them.
part of selection

spec fn are_bids_of(bids: [Bid], codes: [Code], rule: Rule, year: Int, end: End) -> Bool {
  (every bid in bids {
    bid.id < codes.size and bids_with(rule, end, year, codes[bid.id], bid.strength)
  })
    and every id, code in codes {
      every pattern in written(rule, end).patterns {
        if asks_for(rule, pattern, end, year, code) { has_bid(bids, id, strength(pattern)) }
      }
    }
}

spec fn has_bid(bids: [Bid], id: Int, wanted: Int) -> Bool {
  any bid in bids { bid.id == id and bid.strength == wanted }
}

spec fn bids_with(rule: Rule, end: End, year: Int, code: Code, wanted: Int) -> Bool {
  any pattern in written(rule, end).patterns {
    asks_for(rule, pattern, end, year, code) and strength(pattern) == wanted
  }
}

spec fn is_strongest(best: Int, current: Table, end: End, code: Code) -> Bool {
  (any rule in current.rules { bids_with(rule, end, current.year, code, best) })
    and every rule in current.rules {
      every pattern in written(rule, end).patterns {
        if asks_for(rule, pattern, end, current.year, code) { strength(pattern) <= best }
      }
    }
}

proof fn strongest_bid_wins(best: Int, current: Table, at: Size, end: End, code: Code) {
  require at < current.rules.size and is_strongest(best, current, end, code)

  claim stands_for(current, current.rules[at], end, code)
    == bids_with(current.rules[at], end, current.year, code, best)
}
