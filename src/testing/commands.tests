// Files and expected output for the tests that run the command. Those run inside `main.with_tool`,
// where the model is called deck and the lumber list is called lumber.
import vectors { vec3 }
import server/scenarios { CommandResult, read_file_bytes, run_command, write_file }
import ../drafting { Shape, board, geometry_of }
import ../model
import ../sample
import ../slopes { sawn }

pub fn model_of(shapes: [Shape]) -> List<u8> { model.encode(geometry_of(shapes)) }

pub fn saved_deck() -> List<u8> { read_file_bytes("deck") else panic("the model is there") }

pub fn refusal(message: Str) -> CommandResult {
  CommandResult { exit_code: 2, stderr: "cutlist: {message}\n" }
}

// ## A small deck

pub const small_lumber = "name,thickness,width\n2x4,1.5,3.5\n2x6,1 1/2,5 1/2\n"

fn mirrored(shape: Shape) -> Shape { shape.map_corners(p => vec3(p.x, -p.y, p.z)) }

// Two pairs of mirror images, of which only the mitered pair can be turned to match.
pub fn small_deck() -> List<u8> {
  mitered = board(1.5, 5.5, 60.0, right: sawn(45.0, 0.0))
  compound = board(1.5, 3.5, 30.0, right: sawn(30.0, 20.0))
  model_of([
    mitered,
    compound,
    board(8.0, 16.0, 16.0),
    mirrored(mitered).rotated(vec3(1.0, 2.0, 3.0), 77.0),
    mirrored(compound),
  ])
}

pub const small_list = """
  Label  Qty  Lumber  Length    Left end  Right end                         Solids
  A        1  2x4     31 5/16"  square    miter 30° back, bevel 20° top     2
  B        1  2x4     31 5/16"  square    miter 30° back, bevel 20° bottom  5
  C        2  2x6     62 3/4"   square    miter 45° back                    1, 4

  Lay each board on a wide face. Lengths run from long point to long point, and angles are
  saw settings. Front, back, top and bottom say where the long point of the cut is.

  Unrecognized shapes
    solid 3: no lumber in the list is 8" x 16"

  5 solids: 4 pieces in 3 groups, 1 unrecognized

  """

// ## The sample deck

pub const sample_lumber: [u8] = embed "../../examples/lumber.csv"
pub const sample_lumber_for_sale: [u8] = embed "../../examples/yard.csv"
pub const sample_list: [u8] = embed "../../examples/cut-list.txt"
pub const sample_plan: [u8] = embed "../../examples/plan.txt"

// Runs cut on the sample deck, with this lumber list.
pub fn cut_sample(options: Str, lumber_text: [u8]) -> CommandResult {
  write_file("lumber", lumber_text)
  write_file("deck", model_of(sample.deck()))
  run_command("cut {options} deck lumber")
}

pub fn after_sample_list(plan_text: Str) -> Text { "{sample_list.utf8_lossy()}\n{plan_text}" }

// The sample's list, with other rows in its table.
pub fn sample_list_with(rows: Str) -> Text {
  "{rows}\n\n{sample_list.utf8_lossy().cut_text("\n\n").1 else panic("a legend follows the table")}"
}
