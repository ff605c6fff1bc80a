// The command line. Only this module touches files.
import cli
import io
import system
import ./cut_list { CutList }
import ./drafting
import ./labels
import ./links
import ./lumber { Stock }
import ./model
import ./pieces
import ./report
import ./sample

// Works out what to saw for a deck model.
data Options { command: Command }

type Command =
  | cut(model: cli.File, lumber: cli.File, Cut)  // print the cut list, and label the model's pieces
  | show(model: cli.File)                        // print each solid's label and where it is
  | sample(model: cli.File)                      // write a sample deck to a new file

data Cut {
  dry_run: Bool,  // leave the model as it is
}

Cut is cli.Cli { dry_run as "-n --dry-run" }
Options is cli.Cli { command as "COMMAND" }

// The ways that a run can go wrong. Each one holds the message for the user.
type Failure = damaged_solids(Text) | bad_input(Text) | write_failed(Text)

fn cut(model_path: Path, lumber_path: Path, is_dry_run: Bool) {
  claim if is_dry_run { io.update never called }
  claim never uses files except [files.read, io.update]

  stocks = read_lumber(lumber_path)
  bytes = io.read(model_path) catch e { fail Failure.bad_input("{e}") }
  list = list_cuts(bytes, stocks) catch e { fail Failure.bad_input("{model_path}: {e}") }

  // This comes first, so that nobody gets a list whose labels aren't in the model.
  if not is_dry_run { save_labels(model_path, bytes, list) }
  print(report.cut_list(list, stocks))

  damaged = list.unrecognized.count(shape => shape.reason is :damaged(_))
  if damaged > 0 {
    fail Failure.damaged_solids(
      "the model has {damaged.with_noun("damaged solid", "damaged solids")}"
    )
  }
}

fn list_cuts(bytes: [u8], stocks: [Stock]) -> CutList {
  linked = links.check(model.decode(bytes).geometry)
  cut_list.build(pieces.identify_all(linked, stocks))
}

// If the designer saved the model after it was read, these labels may be wrong for it, and writing
// them would undo that work. Another run that wrote the very same labels does no harm.
fn save_labels(path: Path, measured: [u8], list: CutList) {
  labeled = model.with_labels(measured, labels.for_solids(list))
  io.update(path, current => {
    if current != measured and current != labeled[..] { fail io.error(path, :changed) }
    labeled
  }) catch e {
    fail Failure.write_failed("the labels couldn't be saved: {e}")
  }
}

fn show(path: Path) {
  claim never uses files except [files.read]

  bytes = io.read(path) catch e { fail Failure.bad_input("{e}") }
  print(list_solids(bytes) catch e { fail Failure.bad_input("{path}: {e}") })
}

fn list_solids(bytes: [u8]) -> Text {
  decoded = model.decode(bytes)
  report.solid_table(links.check(decoded.geometry), decoded.labels)
}

fn write_sample(path: Path) {
  bytes = model.encode(drafting.geometry_of(sample.deck()))
  io.save_new(path, bytes) catch e { fail Failure.write_failed("{e}") }
}

fn read_lumber(path: Path) -> List<Stock> {
  text = io.read_text(path) catch e { fail Failure.bad_input("{e}") }
  lumber.parse(text) catch e { fail Failure.bad_input("{path}: {e}") }
}

fn print(text: Str) {
  io.with_stdout(add => add(text)) catch e {
    fail Failure.write_failed("the output is incomplete: {e}")
  }
}

fn run(command: Command) {
  match command {
    :cut(model_file, lumber_file, options) =>
      cut(model_file.path(), lumber_file.path(), options.dry_run)
    :show(model_file) => show(model_file.path())
    :sample(model_file) => write_sample(model_file.path())
  }
}

fn report_error(exit_code: u8, message: Str) -> u8 {
  io.report(exit_code, "cutlist: {system.unquoted_line(message)}")
}

fn main() -> u8 {
  options = cli.read<Options>("cutlist") catch e { return cli.report(e) }
  run(options.command) catch failure {
    return match failure {
      :damaged_solids(message) => report_error(1, message)
      :bad_input(message) => report_error(2, message)
      :write_failed(message) => report_error(3, message)
    }
  }

  0
}
