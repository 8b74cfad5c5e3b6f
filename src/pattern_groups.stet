// Shares a limited number of lines among a column's patterns, by generalizing the rarest.

import ./pattern { Pattern, PatternLimit }
import ./sample { max_rows }
import ./tallies { Rank, Tallies, accounts_for, count_values, counted_under, generalize, total_of }

// The tallies that share each line, by the pattern that they were generalized to.
pub type Groups = Map<Pattern, Tallies>

pub spec fn total_in(groups: Groups) -> Int { groups.values().sum(group => total_of(group)) }

// Splits the tallies into at most `limit` groups.
pub fn grouped(tallies: Tallies, limit: PatternLimit) -> Groups {
  proved require total_of(tallies) <= max_rows
  claim result.size <= limit and total_in(result) == total_of(tallies)
  claim every _, group in result { 0 < group.size <= tallies.size - result.size + 1 }

  left = generalized_at(tallies, find_cutoff(tallies, limit))
  var groups = Groups()
  for pattern, tally in tallies {
    invariant total_in(groups) + _rest.entry_list().sum(entry => entry.value.count)
      == total_of(tallies)
    invariant every general, group in groups {
      left.has(general)
        and 0 < group.size <= tallies.size - _rest.size() - groups.size + 1
        and every member, _ in group { not _rest.has(member) }
    }

    groups.get_or_insert(counted_under(left, pattern), Tallies()).put(pattern, tally)
  }

  proof pigeonhole(groups.keys(), general => general, left.keys())
  groups
}

// Patterns are generalized if they're at least as rare as a cutoff. This finds the cutoff that
// generalizes least and leaves few enough patterns: first its count, and then its row.
//
// Each try starts afresh. Generalizing one pattern at a time would send each all the way to `*`
// before the others like it had joined it.
fn find_cutoff(tallies: Tallies, limit: PatternLimit) -> Rank {
  proved require total_of(tallies) <= max_rows
  claim if generalized_at(tallies, result) returns left { left.size <= limit }

  if tallies.size <= limit { return up_to(0) }

  // A try can take as long as a pass over a table of one-off patterns, so low counts go first. The
  // total is always enough, because only `*` is left once every count is generalized.
  total = count_values(tallies)
  var most: Size = min(1, total)
  while most < total and not is_enough(tallies, up_to(most), limit) {
    most = min(2 * most + 1, total)
  }

  (negated_count, _) = least_enough(tallies, limit, most, up_to)

  // The latest go first, and row 0 takes in every tie.
  rows = tallies.map((_, tally) => tally.example.row).sorted().reversed() + [0]
  least_enough(tallies, limit, rows.size - 1, at => (negated_count, rows[at]))
}

// The cutoff that takes in every pattern with at most this count.
fn up_to(count: Size) -> Rank { (-count, 0) }

fn is_enough(tallies: Tallies, cutoff: Rank, limit: PatternLimit) -> Bool {
  proved require total_of(tallies) <= max_rows

  generalized_at(tallies, cutoff).size <= limit
}

// A binary search among the cutoffs numbered 0 to `most`, of which the last has to be enough.
fn least_enough(
  tallies: Tallies,
  limit: PatternLimit,
  most: Size,
  cutoff_at: pure fn(Size) -> Rank,
) -> Rank {
  proved require total_of(tallies) <= max_rows

  var too_low = -1, enough = most
  while enough - too_low > 1 {
    invariant enough == most or is_enough(tallies, cutoff_at(enough), limit)

    middle = (too_low + enough) / 2
    if is_enough(tallies, cutoff_at(middle), limit) { enough = middle } else { too_low = middle }
  }

  cutoff_at(enough)
}

fn generalized_at(tallies: Tallies, cutoff: Rank) -> Tallies {
  proved require total_of(tallies) <= max_rows
  claim result.size <= tallies.size
  claim every pattern, _ in tallies { accounts_for(result, pattern) }
  claim if cutoff == (-total_of(tallies), 0) { result.size <= 1 }

  var left = copy tallies
  generalize(edit left, :anything, tally => tally.rank() >= cutoff)
  left
}
