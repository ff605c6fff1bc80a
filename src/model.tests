import codec

// One record of each kind, worked by hand from FORMAT.md.
fn tiny_file() -> List<u8> {
  hex = [
    "4445434b 01000000",
    "01000000 000000000000f03f 00000000000000c0 000000000000e03f",
    "01000000 01000000 01000000",
    "01000000 02000000 01000000 ffffffff",
    "01000000 01000000 01000000",
    "01000000 01000000 01000000",
    "0000000000000000",
  ]

  codec.from_hex(hex.join("").replace(" ", "")) else panic("that's hex")
}

fn tiny_geometry() -> Geometry {
  Geometry {
    points: [vec3(1.0, -2.0, 0.5)],
    edges: [Edge { start: 0, end: 0 }],
    loops: [[Step { edge: 0, is_backward: false }, Step { edge: 0, is_backward: true }]],
    faces: [[0]],
    solids: [[0]],
  }
}

fn with_label(field: Str) -> List<u8> {
  file = tiny_file()
  concat([file[..file.size - 8], field])
}

test "a model file that's worked by hand is read and written" {
  expect encode(tiny_geometry()) == tiny_file()
  expect decode(tiny_file()).geometry == tiny_geometry()
  expect decode(tiny_file()).labels == [""]
  expect decode(with_label("AB\0\0\0\0\0\0")).labels == ["AB"]
  expect decode(with_label("ABCDEFGH")).labels == ["ABCDEFGH"]
}

test "a model may be empty" { expect decode(encode(Geometry {})).geometry == Geometry {} }

test "a file that's cut short anywhere is refused" {
  file = tiny_file()
  expect decode(file[..each(0..4)]) fails :not_a_model
  for size in 4..file.size { expect decode(file[..size]) fails :cut_short }
}

test "a huge count is refused without room being made for it" {
  expect decode(concat([tiny_file()[..8], List.filled(4, u8(0xff))])) fails :cut_short
}

test "another version, extra bytes and a garbled label are refused" {
  var newer = tiny_file()
  newer[4] = 2
  expect decode(newer) fails :unknown_version(2)
  expect decode(concat([tiny_file(), "xy"])) fails :extra_bytes(2)
  expect decode(with_label(each("A\0B\0\0\0\0\0", "A\nBCDEFG", "éABCDEF"))) fails :bad_label(0)
}

test "a coordinate has to be a number within a billion inches" {
  bad = each(F64.from_bits(0x7ff8_0000_0000_0000), F64.infinity(), -1.000001e9)
  points: List<Point> = [vec3(1e9, -1e9, 0.0), vec3(0.0, bad, 0.0)]
  expect decode(encode(Geometry { points })) fails :bad_point(1)
}

test "a new label replaces all of the old one" {
  expect with_labels(with_label("ABCDEFGH"), ["Z"]) == with_label("Z\0\0\0\0\0\0\0")
  expect with_labels(with_label("ABCDEFGH"), [""]) == tiny_file()
}

test "a label is read back from the solid that it was written to" (numbers: List<u32>) {
  labels: List<Text> =
    numbers.map(number => if number == 0 { "" } else { "{number % 100_000_000}" })
  geometry = Geometry { ..tiny_geometry(), solids: numbers.map(_ => List<Link>()) }
  labeled = decode(with_labels(encode(geometry), labels))
  expect labeled.labels == labels and labeled.geometry == geometry
}
