// These tests run the real main on a simulated machine. So do many of those in features/.
import tasks
import vectors { vec3 }
import server/scenarios {
  CommandResult, check_all_or_nothing, check_concurrent, run_command, write_file,
}
import ./drafting { Shape, board }
import ./slopes { sawn }
import ./testing/commands { model_of, refusal, saved_deck, small_deck, small_list, small_lumber }
import ./testing/printout

// Runs a test's commands on a machine that has the files deck and lumber.
pub fn with_tool(scene: fn()) {
  scenarios.run(main, autostart: false, files: [("lumber", small_lumber)], () => {
    write_file("deck", small_deck())
    scene()
  })
}

fn small_stocks() -> List<Stock> {
  lumber_list.parse(small_lumber, needs_lengths: false).map(listing => listing.stock)
}

// ## What's printed, and the exit codes

test "cut prints the cut list" with scenarios {
  with_tool(() => {
    expect run_command("cut deck lumber") == CommandResult { stdout: small_list }
  })
}

test "an empty model has an empty list" with scenarios {
  with_tool(() => {
    write_file("deck", model_of([]))
    expect run_command("cut deck lumber")
      == CommandResult { stdout: "0 solids: 0 pieces in 0 groups, 0 unrecognized\n" }
  })
}

test "a damaged solid is listed with the rest, and the exit code is 1" with scenarios {
  with_tool(() => {
    stud = board(1.5, 3.5, 96.0)
    write_file("deck", model_of([Shape { faces: stud.faces[1..] }, stud]))
    stdout = """
      Label  Qty  Lumber  Length  Left end  Right end  Solids
      A        1  2x4     96"     square    square     2

      Unrecognized shapes
        solid 1: damaged: edge 5 isn't walked exactly once in each direction

      2 solids: 1 piece in 1 group, 1 unrecognized

      """
    stderr = "cutlist: the model has 1 damaged solid\n"
    expect run_command("cut deck lumber") == CommandResult { exit_code: 1, stdout, stderr }
  })
}

test "input that can't be used is refused, and its file is named" with scenarios {
  with_tool(() => {
    expect run_command("cut x lumber") == refusal("\"x\": no such file or folder")
    expect run_command("cut deck x") == refusal("\"x\": no such file or folder")
    expect run_command("cut lumber lumber") == refusal("lumber: this isn't a deck model")
    write_file("lost", model.encode(model.Geometry { solids: [[3]] }))
    expect run_command("cut lost lumber")
      == refusal("lost: solid 1 links to face 4, which doesn't exist")
    write_file("blank", "name,thickness,width\n,1,2\n")
    expect run_command("cut deck blank") == refusal("blank: line 2: the name is blank")
    expect run_command("cut deck").exit_code == 2
  })
}

test "a changed byte never loses a solid, hangs or panics" (position: u16, byte: u8) {
  var bytes = small_deck()
  bytes[Int(position) % bytes.size] = byte
  stocks = small_stocks()
  solids = tasks.isolated(limits: tasks.Limits { cpu: :total(5s), memory: 1 << 28 }, () => {
    list = list_cuts(bytes, stocks) catch _ { return none }
    some(list.groups.flat_map(group => group.solids) + list.unrecognized.map(shape => shape.solid))
  })

  if solids is some(listed) { expect listed.sorted() == [0, 1, 2, 3, 4] }
}

test "show prints each solid's label and its middle" with scenarios {
  with_tool(() => {
    stud = board(1.5, 3.5, 96.0)
    open_box = Shape { faces: stud.faces[1..] }
    write_file("deck", model_of([
      stud.moved(vec3(0.0, -16.0, 30.25)),
      open_box,
      Shape { faces: [] },
    ]))
    expect run_command("cut deck lumber").exit_code == 1
    stdout = """
      Solid  Label      X       Y      Z
          1  A      48.00  -16.00  30.25
          2  -      48.00    0.00   0.00
          3  -

      """
    expect run_command("show deck") == CommandResult { stdout }
    expect run_command("show lumber") == refusal("lumber: this isn't a deck model")
  })
}

// ## Saving labels

test "the labels in the model are the list's, and nothing else changes" with scenarios {
  with_tool(() => {
    for _ in 0..2 {
      expect run_command("cut deck lumber") == CommandResult { stdout: small_list }
      expect model.decode(saved_deck()).labels == ["C", "A", "", "C", "B"]
      expect model.encode(model.decode(saved_deck()).geometry) == small_deck()
    }
  })
}

test "no stale label is left after the lumber list changes" with scenarios {
  with_tool(() => {
    expect run_command("cut deck lumber").exit_code == 0
    write_file("lumber", "name,thickness,width\n2x6,1.5,5.5\n")
    expect run_command("cut deck lumber").exit_code == 0
    expect model.decode(saved_deck()).labels == ["A", "B", "", "A", "C"]
    write_file("lumber", "name,thickness,width\n2x4,1.5,3.5\n")
    expect run_command("cut deck lumber").exit_code == 0
    expect model.decode(saved_deck()).labels == ["", "A", "", "", "B"]
  })
}

test "a dry run leaves the model alone" with scenarios {
  with_tool(() => {
    expect run_command("cut deck lumber --dry-run") == CommandResult { stdout: small_list }
    expect saved_deck() == small_deck()
  })
}

test "whatever fails, the model has the old labels or the new ones" with scenarios {
  with_tool(() => check_all_or_nothing("cut deck lumber"))
}

test "two runs at once act as if one ran after the other" with scenarios {
  other = each("cut deck lumber", "cut deck lumber --dry-run", "cut deck short")
  with_tool(() => {
    write_file("short", "name,thickness,width\n2x6,1.5,5.5\n")
    check_concurrent("cut deck lumber", other, busy: ["changed"])
  })
}

test "a model that was saved meanwhile isn't overwritten"
    with Fs, Disk, FileInfo, FileControl = system.FakeDisk.new() {
  newer = model_of([board(1.5, 3.5, 96.0)])
  io.save("deck", newer)
  list = list_cuts(small_deck(), small_stocks())
  expect save_labels("deck", small_deck(), list) fails Failure.write_failed(_)
  expect io.read("deck") == newer
}

// ## Any deck, against a plain tally of what went into it

table Part     | lumber: Str | length: F64 {
  stud         | "2x4"       | 96.0
  joist        | "2x6"       | 96.0
  mitered      | "2x6"       | 62.75
  left_handed  | "2x4"       | 31.3125
  right_handed | "2x4"       | 31.3125
  footing      | ""          | 0.0
  open_box     | ""          | 0.0
}

fn Part.shape(self) -> Shape {
  match self {
    :stud => board(1.5, 3.5, 96.0)
    :joist => board(1.5, 5.5, 96.0)
    :mitered => board(1.5, 5.5, 60.0, right: sawn(45.0, 0.0))
    :left_handed => board(1.5, 3.5, 30.0, right: sawn(30.0, 20.0))
    :right_handed => board(1.5, 3.5, 30.0, right: sawn(-30.0, 20.0))
    :footing => board(8.0, 16.0, 16.0)
    :open_box => Shape { faces: board(1.5, 3.5, 96.0).faces[1..] }
  }
}

// A few parts of one kind in a row, so that the list has ranges.
data Batch { part: Part, count: BatchSize, degrees: u16 }
type BatchSize = Int where 1 <= it <= 3
type Batches = List<Batch> where it.size <= 12

test "each solid is on one line, and the file has that line's label" (batches: Batches)
    with scenarios {
  parts = batches.flat_map(batch => List.filled(batch.count, batch.part))
  unlabeled = model_of(batches.flat_map(batch => List.filled_by(batch.count, i => {
    batch.part.shape().rotated(vec3(1.0, F64(i), 3.0), F64(batch.degrees))
  })))

  with_tool(() => {
    write_file("deck", unlabeled)
    ran = run_command("cut deck lumber")
    expect ran.exit_code == if parts.has(:open_box) { 1 } else { 0 }

    lines = printout.lines_of(ran.stdout)
    var fields: List<Text> = List.filled(parts.size, "\0".repeat(8))
    for line in lines {
      part = parts[line.solids[0] - 1]
      expect line.solids == numbers_where(parts, other => other == part)
      expect (line.quantity, line.lumber, line.length)
        == (line.solids.size, part.lumber, part.length)
      for number in line.solids { fields[number - 1] = line.label.pad_end(8, '\0') }
    }

    boards = parts.filter(part => not part.lumber.is_empty())
    expect lines.flat_map(line => line.solids).sorted()
      == numbers_where(parts, part => boards.has(part))
    expect printout.unrecognized_of(ran.stdout).map(shape => shape.0)
      == numbers_where(parts, part => not boards.has(part))
    expect Set.of(lines.map(line => line.label)).size == lines.size
    expect printout.totals_of(ran.stdout)
      == [parts.size, boards.size, Set.of(boards).size, parts.size - boards.size]
    expect saved_deck() == concat([unlabeled[..unlabeled.size - 8 * parts.size], fields.join("")])
  })
}

fn numbers_where(parts: [Part], is_wanted: fn(Part) -> Bool) -> List<Int> {
  List.filled_by(parts.size, i => i + 1).filter(number => is_wanted(parts[number - 1]))
}
