// The command: reads the options and the records, and prints the report.
import cli
import io
import system
import ./breeding
import ./cages { Cage }
import ./clutch { ChickCount, Clutch }
import ./doubts
import ./genetics { Gene, Inheritance }
import ./pairings { RankBy, Ranking, Wishes }
import ./records { Bird }
import ./report
import ./season { Season }
import ./share { Share }
import ./survey { Solved, Survey }

// Gives each bird's chance of carrying a hidden color gene, and the pairings that would reveal
// most.
data Options {
  // the records: CSV with the columns name, sex, looks, father and mother
  file: cli.FileOrDash,
  // how the color is inherited
  color: Inheritance,
  // how common the gene is in outside birds
  frequency: Frequency = Share { numerator: 1, denominator: 20 },
  // how related a pair may be: first cousins are 12.5%, and siblings 50%
  max_related: Share = Share { numerator: 0, denominator: 1 },
  // how many chicks to expect from a pairing
  clutch: ChickCount = 4,
  // what makes a pairing best
  rank_by: RankBy = :reveals,
  // how many pairings to list
  top: Positive = 10,
  // plan this many cages, in place of the ranking
  cages: Positive?,
  // two bonded birds, which take a cage whatever they'd reveal
  keep: List<Text>,
  // two birds that must never share a cage
  apart: List<Text>,
  // a bird whose looks and parents the odds should ignore
  doubt: List<Text>,
  // print each bird's fraction, however long it is
  exact: Bool,
  // how many sums to hold in memory for one family
  max_cases: Positive = 10_000_000,
}
  where cages is not none or keep.is_empty(), "--keep needs --cages",
    cages is not none or apart.is_empty(), "--apart needs --cages"

Options is cli.Cli {
  file as "FILE",
  color as "--color",
  frequency as "--frequency SHARE",
  max_related as "--max-related SHARE",
  rank_by as "--rank-by",
  keep as "--keep NAME,NAME",
  apart as "--apart NAME,NAME",
  doubt as "--doubt NAME"
}

type Frequency = Share where 0 < it.numerator < it.denominator, "must be above 0% and below 100%"
type Positive = Int where it >= 1

table Exit           | code: u8 {
  success            | 0
  impossible_records | 1
  bad_input          | 2
  output_lost        | 3
  too_tangled        | 4
}

fn main() -> u8 {
  options = cli.read<Options>("aviary") catch e { return cli.report(e) }
  input = io.reader_or_stdin(options.file.path()).read_all() catch e {
    return stop(:bad_input, "{e}")
  }

  text = input.utf8() else return stop(:bad_input, "the records aren't UTF-8 text")
  joined = records.joined_lines(text).map(lines => "{lines.first}-{lines.last}")
  if not joined.is_empty() {
    warn("a quoted cell joins these lines into one row: {joined.join(", ")}")
  }

  written = records.parse(text) catch e { return stop(:bad_input, "line {e.line}: {e.message}") }
  if not written.ignored_columns.is_empty() {
    warn("ignoring these columns: {written.ignored_columns.join(", ")}")
  }

  flock = doubts.mark(options.doubt, written) catch e {
    return stop(:bad_input, "--doubt: {e.message()}")
  }

  to_plan = options.cages.map(count => {
    Season.read(count, options.keep, options.apart, written)
  }) catch e {
    return stop(:bad_input, e.message)
  }

  gene = Gene { inheritance: options.color, frequency: options.frequency }
  found = Survey.of(gene, flock, options.max_cases)
  advice = advise(options, gene, found.solved, to_plan) catch e {
    return stop(:bad_input, report.refusal(e, flock, options.max_related))
  }

  output = full_report(options, gene, flock, found, advice)
  for dispute in breeding.disputes(found.solved, flock) { warn(report.dispute(dispute)) }

  io.with_stdout(print => print(output)) catch e {
    return stop(:output_lost, "the output is incomplete: {e.text()}")
  }

  outcome(found).code
}

// What the report ends with. There's no plan if a kept bird's family gets no odds.
type Advice = ranking(Ranking) | plan(filled: List<Cage>, cage_count: Int) | no_plan(kept_row: Size)

// Fails if a kept pair isn't permitted.
fn advise(options: Options, gene: Gene, families: [Solved], to_plan: Season?) -> Advice {
  wishes = Wishes { max_related: options.max_related, rank_by: options.rank_by }
  next_clutch = Clutch.new(gene, options.clutch)
  decided = to_plan else return :ranking(pairings.rank(families, next_clutch, wishes, options.top))
  if cages.kept_without_odds(decided, families) is some(row) { return :no_plan(row) }
  :plan(cages.plan(families, next_clutch, wishes, decided), decided.cages)
}

fn full_report(
  options: Options,
  gene: Gene,
  flock: [Bird],
  found: Survey,
  take advice: Advice,
) -> Text {
  var sections: List<Text> = [report.assumptions(gene, flock)]
  for unsolved in found.unsolved { sections.push(report.problem(unsolved)) }
  has_odds = not found.solved.is_empty()
  if has_odds { sections.push(report.chances(found.solved, options.exact)) }

  (chicks, limit) = (options.clutch, options.max_related)
  match take advice {
    :no_plan(row) => sections.push(report.no_plan(flock[row]))
    _ if not has_odds => {}  // With no bird to pair, the problems above say it all.
    :ranking(ranking) => sections.push(report.ranking(ranking, found.solved, chicks, limit))
    :plan(filled, count) => sections.push(report.plan(filled, found.solved, count, chicks, limit))
  }

  sections.join("\n")
}

fn outcome(found: Survey) -> Exit {
  if found.unsolved.is_empty() { return :success }
  is_impossible = found.unsolved.any(unsolved => unsolved.reason is not :too_tangled)
  if is_impossible { :impossible_records } else { :too_tangled }
}

fn warn(message: Str) { io.print_error("aviary: {message}") }

fn stop(exit: Exit, message: Str) -> u8 {
  io.report(exit.code, "aviary: {system.unquoted_line(message)}")
}
