// The lemmas behind league's claims.
part of league

// Says whether `first` is the position of the first row that ties with the one at `at`.
spec fn is_first_of_ties(standings: [Standing], by: RankBy, at: Int, first: Int) -> Bool {
  0 <= first <= at < standings.size
    and standings[first].badness(by) == standings[at].badness(by)
    and (first == 0 or standings[first - 1].badness(by) > standings[at].badness(by))
}

proof fn all_before_are_worse(standings: [Standing], by: RankBy, badness: Int, first: Int) {
  require 0 <= first <= standings.size
  require every i, it in standings { (it.badness(by) > badness) == (i < first) }
  claim standings.count(it => it.badness(by) > badness) == first

  if standings.size > 0 {
    all_before_are_worse(
      standings[..standings.size - 1],
      by,
      badness,
      min(first, standings.size - 1),
    )
  }
}

proof fn same_count(standings: [Standing], rows: [Part], area: Area) {
  require is_permutation(standings.map(it => it.shown()), rows)
  claim standings.count(it => it.area.value == area) == rows.count(row => row.area == area)

  prove standings.map(it => it.shown()).count(row => row.area == area)
    == rows.count(row => row.area == area)
}

proof fn same_sum(standings: [Standing], rows: [Part], measure: Measure) {
  require is_permutation(standings.map(it => it.shown()), rows)
  claim standings.sum(it => totals.amount(it.shown().totals, measure))
    == rows.sum(row => totals.amount(row.totals, measure))

  permutation_sum(standings.map(it => it.shown()), rows, row => totals.amount(row.totals, measure))
}
