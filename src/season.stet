// What the keeper has decided before the cages are planned.
import csv
import ./records { Bird, Records }
import ./roster { Roster }

// Two birds, by where they are in the records, with the earlier one first.
pub data Pair { first: Size, second: Size } where first <= second

pub fn Pair.of(a: Size, b: Size) -> Pair { Pair { first: min(a, b), second: max(a, b) } }

pub fn Pair.has(self, row: Size) -> Bool { @first == row or @second == row }

pub type Season {
  pub readonly cages: Int,
  pub readonly kept: List<Pair>,
  pub readonly apart: Set<Pair>,
}
  claim are_consistent(@cages, @kept, @apart)

// Each kept pair has a cage, shares no bird with another, and isn't also kept apart.
spec fn are_consistent(cages: Int, kept: [Pair], apart: Set<Pair>) -> Bool {
  kept.size <= cages and every i, pair in kept {
    not apart.has(pair)
      and every j in 0..i { not kept[j].has(pair.first) and not kept[j].has(pair.second) }
  }
}

pub data Refused { message: Text }

// `keep` and `apart` have each value of those options.
pub fn Season.read(cages: Int, keep: [Text], apart: [Text], written: Records) -> Season {
  bonded = keep.map(value => read_pair("--keep", value, written.roster))
  fighting = apart.map(value => read_pair("--apart", value, written.roster))
  Season.of(cages, bonded, Set.of(fighting), written.birds)
}

pub fn Season.of(cages: Int, bonded: [Pair], take apart: Set<Pair>, flock: [Bird]) -> Season {
  claim if succeeds {
    result.cages == cages
      and result.apart == apart
      and every pair: Pair { result.kept.has(pair) == bonded.has(pair) }
  }

  var kept = List<Pair>()
  for pair in bonded {
    if kept.has(pair) { continue }
    if apart.has(pair) {
      names = "{flock[pair.first].name} and {flock[pair.second].name}"
      fail Refused { message: "{names} are in both --keep and --apart" }
    }

    for earlier in kept {
      if earlier.has(pair.first) { fail two_mates(pair.first, earlier, pair, flock) }
      if earlier.has(pair.second) { fail two_mates(pair.second, earlier, pair, flock) }
    }

    kept.push(pair)
  }

  if kept.size > cages {
    fail Refused { message: "--keep has {kept.size} pairs, but --cages is only {cages}" }
  }

  Season { cages, kept, apart }
}

fn two_mates(bird: Size, one: Pair, other: Pair, flock: [Bird]) -> Refused {
  mates =
    [one, other].map(pair => flock[if pair.first == bird { pair.second } else { pair.first }].name)
  Refused { message: "--keep gives {flock[bird].name} two mates, {mates.join(" and ")}" }
}

// The value is like a row of the records that has two cells.
fn read_pair(option: Str, value: Str, roster: Roster) -> Pair {
  malformed = Refused { message: "{option} {value}: needs two names, with a comma between them" }
  strict = csv.repair(value, ',', csv.Leniency { trim_around_quotes: true })
  lines = csv.rows(strict, ',') catch _ { fail malformed }
  [[first, second]] = lines else fail malformed
  pair = Pair.of(find_bird(option, first, roster), find_bird(option, second, roster))
  if pair.first == pair.second {
    fail Refused { message: "{option} {value}: needs two different birds" }
  }

  pair
}

fn find_bird(option: Str, name: Str, roster: Roster) -> Size {
  roster.row_of(name) catch e { fail Refused { message: "{option}: {e.message()}" } }
}
