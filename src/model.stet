// The binary model format, which FORMAT.md describes.
import cursor
import vectors { Vec3, vec3 }

const magic = "DECK"
const version: u32 = 1
const label_bytes = 8

// Up to here, a coordinate is exact to a ten-millionth of an inch.
const max_coordinate = 1e9

pub type Point = Vec3<F64>

// A link is held as an index, which is one less than its number in the file and in messages.
pub type Link = Int where -1 <= it < 0xffff_ffff

pub data Edge { start: Link, end: Link }

// One edge of a loop, and the way that the loop walks it.
pub data Step { edge: Link, is_backward: Bool }

pub data Geometry {
  points: List<Point> = [],
  edges: List<Edge> = [],
  loops: List<List<Step>> = [],
  faces: List<List<Link>> = [],
  solids: List<List<Link>> = [],
}

pub data Model { geometry: Geometry, labels: List<Text> }

pub type FormatError =
  | not_a_model
  | unknown_version(u32)
  | cut_short
  | extra_bytes(Int)
  | bad_point(Int)
  | bad_label(Int)

pub FormatError is Shown {
  fn text(self) -> Text {
    match self {
      :not_a_model => "this isn't a deck model"
      :unknown_version(found) => "the format is version {found}, and only {version} is known"
      :cut_short => "the file is cut short"
      :extra_bytes(count) => "the file has {count.with_noun("byte", "bytes")} after its labels"
      :bad_point(index) => "point {index + 1} isn't within a billion inches of the origin"
      :bad_label(index) => "the label of solid {index + 1} isn't printable ASCII"
    }
  }
}

// ## Reading

pub fn decode(bytes: [u8]) -> Model {
  // The labels are the file's last bytes, and there's one for each solid.
  claim if succeeds {
    result.labels.size == result.geometry.solids.size and ends_with_labels(bytes, result.labels)
  }

  var input = cursor.new(bytes.strip_prefix(magic) else fail FormatError.not_a_model)
  read_model(edit input) catch cursor.Error(_) { fail FormatError.cut_short }
}

fn read_model(edit input: cursor.Cursor) -> Model {
  claim if succeeds {
    result.labels.size == result.geometry.solids.size
      and ends_with_labels(old input.rest, result.labels)
  }

  found = input.le32()
  if found != version { fail FormatError.unknown_version(found) }

  points = read_list(edit input, read_point)
  edges = read_list(edit input, read_edge)
  loops = read_list(edit input, read_steps)
  faces = read_list(edit input, read_links)
  solids = read_list(edit input, read_links)
  if points.find_where(point => not is_in_range(point)) is some(index) {
    fail FormatError.bad_point(index)
  }

  var labels = List<Text>()
  spec fields = input.rest
  prove is_suffix(fields, old input.rest)
  for index in 0..solids.size {
    invariant labels.size == index
      and index * 8 <= fields.size
      and input.rest == fields[index * 8..]
    invariant every done in 0..index { is_label_at(fields, done * 8, labels[done]) }

    labels.push(parse_label(input.bytes(label_bytes)) else fail FormatError.bad_label(index))
  }

  if not input.is_at_end() { fail FormatError.extra_bytes(input.remaining()) }
  Model { geometry: Geometry { points, edges, loops, faces, solids }, labels }
}

// The count may be a lie, so no room is reserved for it.
fn read_list<T: Owned>(
  edit input: cursor.Cursor,
  read_item: fn(edit cursor.Cursor) -> T fails cursor.Error,
) -> List<T> {
  var items = List<T>()
  for _ in 0..input.le32() { items.push(read_item(edit input)) }
  items
}

fn read_point(edit input: cursor.Cursor) -> Point {
  vec3(F64.from_bits(input.le64()), F64.from_bits(input.le64()), F64.from_bits(input.le64()))
}

fn is_in_range(point: Point) -> Bool {
  point.is_finite() and point.max_abs_component() <= max_coordinate
}

fn read_link(edit input: cursor.Cursor) -> Link { Int(input.le32()) - 1 }

fn read_links(edit input: cursor.Cursor) -> List<Link> { read_list(edit input, read_link) }

fn read_edge(edit input: cursor.Cursor) -> Edge {
  Edge { start: read_link(edit input), end: read_link(edit input) }
}

fn read_step(edit input: cursor.Cursor) -> Step {
  number = Int(i32.wrap(input.le32()))
  Step { edge: number.abs() - 1, is_backward: number < 0 }
}

fn read_steps(edit input: cursor.Cursor) -> List<Step> { read_list(edit input, read_step) }

fn parse_label(field: [u8]) -> Text? {
  claim if field.size == 8 and result is some(label) { is_label_at(field, 0, label) }

  size = field.find_or_end(0)
  if field[..size].any(byte => byte is not '!'..='~') { return none }
  if field[size..].any(byte => byte != 0) { return none }
  copy try field[..size].utf8()
}

// ## Writing

// Returns a model file in which no solid has a label yet.
pub fn encode(geometry: Geometry) -> List<u8> {
  var out = copy magic.bytes
  out.put_le32(version)
  put_list(edit out, geometry.points, put_point)
  put_list(edit out, geometry.edges, put_edge)
  put_list(edit out, geometry.loops, put_steps)
  put_list(edit out, geometry.faces, put_links)
  put_list(edit out, geometry.solids, put_links)
  out.grow_by(geometry.solids.size * label_bytes, 0)
  out
}

fn put_list<T>(edit out: List<u8>, items: [T], put_item: fn(edit List<u8>, T)) {
  out.put_le32(u32(items.size))
  for item in items { put_item(edit out, item) }
}

fn put_point(edit out: List<u8>, point: Point) {
  for coordinate in [point.x, point.y, point.z] { out.put_le64(coordinate.bits()) }
}

fn put_link(edit out: List<u8>, link: Link) { out.put_le32(u32(link + 1)) }

fn put_links(edit out: List<u8>, links: List<Link>) { put_list(edit out, links, put_link) }

fn put_edge(edit out: List<u8>, edge: Edge) {
  put_link(edit out, edge.start)
  put_link(edit out, edge.end)
}

fn put_step(edit out: List<u8>, step: Step) {
  number = step.edge + 1
  out.put_le32(u32.wrap(i32(if step.is_backward { -number } else { number })))
}

fn put_steps(edit out: List<u8>, steps: List<Step>) { put_list(edit out, steps, put_step) }

// Takes a model file and a label for each of its solids, and returns the file with those labels.
pub fn with_labels(file: [u8], labels: [Text]) -> List<u8> {
  require labels.size * label_bytes <= file.size
  require every label in labels { label.size <= label_bytes }

  // Only the labels, at the end of the file, can change.
  spec geometry_size = file.size - labels.size * 8
  claim result.size == file.size and result[..geometry_size] == file[..geometry_size]
  claim ends_with_labels(result, labels)

  var out = copy file[..file.size - labels.size * label_bytes]
  for at, label in labels {
    invariant out.size == geometry_size + at * 8 and out[..geometry_size] == file[..geometry_size]

    out.extend(label)
    out.grow_by(label_bytes - label.size, 0)
  }

  out
}

// The file ends with eight bytes for each label, in order.
pub spec fn ends_with_labels(file: [u8], labels: [Text]) -> Bool {
  every solid, label in labels {
    is_label_at(file, file.size - (labels.size - solid) * 8, label)
  }
}

spec fn is_label_at(file: [u8], at: Int, label: Str) -> Bool {
  0 <= at <= file.size - 8 and label.size <= 8 and every i in 0..8 {
    file[at + i] == if i < label.size { label.bytes[i] } else { 0 }
  }
}

spec fn is_suffix(rest: [u8], whole: [u8]) -> Bool {
  rest.size <= whole.size and rest == whole[whole.size - rest.size..]
}
