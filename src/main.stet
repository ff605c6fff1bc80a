// The command line. Only this module touches files.
import cli
import io
import system
import ./cut_list { CutList, solids_in }
import ./drafting
import ./fitting { Saw }
import ./inches
import ./labels
import ./links
import ./lumber { Listing, Stock }
import ./lumber_list
import ./model
import ./pieces
import ./plan { Plan, Supplies }
import ./plan_report
import ./report
import ./sample

// Works out what to saw for a deck model.
data Options { command: Command }

type Command =
  | cut(model: cli.File, lumber: cli.File, Cut)  // print the cut list, and label the model's pieces
  | show(model: cli.File)                        // print each solid's label and where it is
  | sample(model: cli.File)                      // write a sample deck to a new file

data Cut {
  dry_run: Bool,  // leave the model as it is
  plan: Bool,     // also print what to buy, and what to saw from each board
  kerf: Text?,    // the blade's width, for a plan (1/8 by default)
  trim: Text?,    // what comes off each end of every board, for a plan (0 by default)
}

Cut is cli.Cli {
  dry_run as "-n --dry-run", kerf as "--kerf INCHES", trim as "--trim INCHES"
}

Options is cli.Cli { command as "COMMAND" }

// The ways that a run can go wrong. Each one holds the message for the user.
type Failure = missing_pieces(Text) | bad_input(Text) | write_failed(Text)

// Returns the saw to plan for, or none if no plan is wanted.
fn saw_for(options: Cut) -> Saw? {
  if not options.plan {
    if options.kerf is none and options.trim is none { return none }
    fail Failure.bad_input("--kerf and --trim are only for use with --plan")
  }

  var saw = Saw {}
  if options.kerf is some(text) { saw.kerf = read_allowance("--kerf", text) }
  if options.trim is some(text) { saw.trim = read_allowance("--trim", text) }
  saw
}

fn read_allowance(option: Str, text: Str) -> inches.Allowance {
  inches.parse_allowance(text)
    else fail Failure.bad_input("{option} has to be from 0 to 12 inches, such as 0.125 or 1/8")
}

fn cut(model_path: Path, lumber_path: Path, is_dry_run: Bool, saw: Saw?) {
  claim if is_dry_run { io.update never called }
  claim never uses files except [files.read, io.update]
  claim before io.update(path, _, _, _) { path == model_path }
  claim never uses Stdout except [print]
  claim print.calls.size <= 1 and if succeeds { print called }

  // What's printed is the list for the model that was read, and its labels were saved first. A plan
  // is for that same list, and only adds to what's printed.
  claim before print(text) {
    any io.read(path, _) returned contents {
      path == model_path and any list_cuts(measured, listed_stocks) returned made {
        measured == contents
          and (is_dry_run or save_labels(model_path, measured, made) returned _)
          and if saw is none {
            text == report.cut_list(made, listed_stocks)
          } else {
            any plan.make(groups, sold) returned outcome {
              groups == made.groups
                and sold.saw == saw
                and text == with_plan(made, listed_stocks, outcome)
            }
          }
      }
    }
  }

  listings = read_lumber(lumber_path, needs_lengths: saw is not none)
  stocks = listings.map(listing => listing.stock)
  bytes = io.read(model_path) catch e { fail Failure.bad_input("{e}") }
  list = list_cuts(bytes, stocks) catch e { fail Failure.bad_input("{model_path}: {e}") }
  planned = if saw is some(given) {
    some(plan.make(list.groups, Supplies { listings, saw: given }))
  } else {
    none
  }

  // This comes first, so that nobody gets a list whose labels aren't in the model.
  if not is_dry_run { save_labels(model_path, bytes, list) }
  print(match planned {
    some(wanted) => with_plan(list, stocks, wanted)
    none => report.cut_list(list, stocks)
  })

  fail_if_pieces_are_missing(list, planned)
}

fn with_plan(list: CutList, stocks: [Stock], planned: Plan) -> Text {
  claim result.starts_with(report.cut_list(list, stocks))

  "{report.cut_list(list, stocks)}\n{plan_report.text(planned, list, stocks)}"
}

fn fail_if_pieces_are_missing(list: CutList, planned: Plan?) {
  var problems = List<Text>()
  damaged = list.unrecognized.count(shape => shape.reason is :damaged(_))
  if damaged > 0 {
    problems.push("the model has {damaged.with_noun("damaged solid", "damaged solids")}")
  }

  if planned is some(made) and not made.left_out.is_empty() {
    problems.push("the plan leaves out {made.pieces_left_out(list.groups).with_noun("piece")}")
  }

  if not problems.is_empty() { fail Failure.missing_pieces(problems.join(", and ")) }
}

fn list_cuts(bytes: [u8], stocks: [Stock]) -> CutList {
  // The list has as many solids as the file does.
  claim if succeeds {
    solids_in(result.groups, result.unrecognized) == solid_count(bytes)
  }

  // It's built from what each of the file's own solids was found to be, in the file's order.
  claim if succeeds {
    model.decode(bytes) returns decoded
      and links.check(decoded.geometry) returns checked
      and result == cut_list.build(pieces.identify_all(checked, stocks))
  }

  linked = links.check(model.decode(bytes).geometry)
  cut_list.build(pieces.identify_all(linked, stocks))
}

spec fn solid_count(file: [u8]) -> Int {
  if model.decode(file) returns decoded { decoded.geometry.solids.size } else { -1 }
}

// If the designer saved the model after it was read, these labels may be wrong for it, and writing
// them would undo that work. Another run that wrote the very same labels does no harm.
fn save_labels(path: Path, measured: [u8], list: CutList) {
  // There's a label for each solid in the file, so they fill its label fields exactly.
  proved require solids_in(list.groups, list.unrecognized) == solid_count(measured)
  claim if succeeds {
    any io.update(saved, _, _, _) returned _ { saved == path }
  }

  io.update(path, current => {
    claim if succeeds { current is some(file) and is_relabeled(file, result, list) }

    labeled = model.with_labels(measured, labels.for_solids(list))
    if current != measured and current != labeled[..] { fail io.error(path, :changed) }
    labeled
  }) catch e {
    fail Failure.write_failed("the labels couldn't be saved: {e}")
  }
}

// Only the labels differ, and they're now the list's.
spec fn is_relabeled(before: [u8], after: [u8], list: CutList) -> Bool {
  geometry_size = before.size - 8 * solids_in(list.groups, list.unrecognized)
  0 <= geometry_size
    and after.size == before.size
    and after[..geometry_size] == before[..geometry_size]
    and model.ends_with_labels(after, labels.for_solids(list))
}

fn show(path: Path) {
  claim never uses files except [files.read]

  bytes = io.read(path) catch e { fail Failure.bad_input("{e}") }
  print(list_solids(bytes) catch e { fail Failure.bad_input("{path}: {e}") })
}

fn list_solids(bytes: [u8]) -> Text {
  decoded = model.decode(bytes)
  report.solid_table(links.check(decoded.geometry), decoded.labels)
}

fn write_sample(path: Path) {
  bytes = model.encode(drafting.geometry_of(sample.deck()))
  io.save_new(path, bytes) catch e { fail Failure.write_failed("{e}") }
}

fn read_lumber(path: Path, needs_lengths: Bool) -> List<Listing> {
  text = io.read_text(path) catch e { fail Failure.bad_input("{e}") }
  lumber_list.parse(text, needs_lengths) catch e { fail Failure.bad_input("{path}: {e}") }
}

fn print(text: Str) {
  claim if succeeds { io.printed() == text.bytes }

  io.with_stdout(add => add(text)) catch e {
    fail Failure.write_failed("the output is incomplete: {e}")
  }
}

fn run(command: Command) {
  match command {
    :cut(model_file, lumber_file, options) =>
      cut(model_file.path(), lumber_file.path(), options.dry_run, saw_for(options))
    :show(model_file) => show(model_file.path())
    :sample(model_file) => write_sample(model_file.path())
  }
}

fn report_error(exit_code: u8, message: Str) -> u8 {
  io.report(exit_code, "cutlist: {system.unquoted_line(message)}")
}

fn main() -> u8 {
  options = cli.read<Options>("cutlist") catch e { return cli.report(e) }
  run(options.command) catch failure {
    return match failure {
      :missing_pieces(message) => report_error(1, message)
      :bad_input(message) => report_error(2, message)
      :write_failed(message) => report_error(3, message)
    }
  }

  0
}
