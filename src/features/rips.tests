// Which solids are ripped, from what lumber, and how the cut list shows them.
import random
import server/scenarios { CommandResult, run_command, write_file }
import ../cuts { Cuts }
import ../drafting { Shape, board, slab }
import ../lumber { Stock }
import ../main { with_tool }
import ../model
import ../pieces { Piece }
import ../slopes { sawn }
import ../testing/commands {
  cut_sample, model_of, sample_list_with, sample_lumber, sample_lumber_for_sale, saved_deck,
}
import ../testing/findings { finding_for, stocks_of, summary }
import ../testing/placing { Motion }
import ../testing/shapes { Setting }

// ## Which solids are ripped

test "a board is ripped from wider lumber, but only if it can't be listed without that" {
  expect summary(board(1.5, 4.0, 96.0)) == "2x6 ripped to 4\", 96\""
  expect summary(board(1.5, 4.0, 6.0)) == "2x6 ripped to 4\", 6\""
  expect summary(board(1.5, 6.0, 9.25)) == "2x10 6\""
  expect summary(board(1.5, 3.46875, 96.0)) == "2x4 96\""
  expect summary(board(1.5, 3.453125, 96.0)) == "2x4 ripped to 3 7/16\", 96\""
}

test "a board is never ripped thinner" {
  expect summary(board(0.75, 1.5, 96.0)) == "no lumber in the list is 3/4\" x 1 1/2\""
  expect summary(board(3.0, 3.5, 96.0)) == "no lumber in the list is 3\" x 3 1/2\""
}

// The second rip is 0.025" narrower than its design, which moves the short point by 0.14".
test "a solid keeps its reason if its rip doesn't saw true" {
  expect summary(board(1.5, 4.0, 96.0, right: sawn(80.0, 0.0))) == "2x6 ripped to 4\", 107 3/8\""
  expect summary(board(1.5, 4.025, 96.0, right: sawn(80.0, 0.0)))
    == "no lumber in the list is 1 1/2\" x 4 1/32\""
}

test "a solid isn't ripped into a slice, into nothing, or to no less than its lumber's width" {
  (sizes, shape) = each(
    ("a,1 31/64,6", board(1.455, 1.455, 1.455)),
    ("a,1/64,6", board(0.02, 0.02, 48.0)),
    ("a,1 31/64,1 1/2\nb,1 7/16,1 31/64", board(1.47, 1.47, 1.4, right: sawn(3.0, 0.0))),
  )

  expect finding_for(shape, stocks_of(sizes)) is :unrecognized(:no_lumber(_, _))
}

test "a piece that's wider than it's long keeps its reason if it's a slice or doesn't saw true" {
  expect summary(board(1.5, 8.0, 1.2, right: sawn(5.0, 0.0))) == "2x10 ripped to 8\", 1 9/16\""
  shape = each(
    board(1.5, 8.0, 1.0, right: sawn(5.0, 0.0)),
    board(1.47, 9.025, 4.5, right: sawn(0.0, 80.5)),
  )

  expect finding_for(shape) == :unrecognized(:not_a_board)
}

test "a block is only ripped if it has to be, and a strip is never ripped thinner" with scenarios {
  stdout = """
    Label  Qty  Lumber            Length  Left end  Right end  Solids
    A        1  2x10              6"      square    square     2
    B        1  2x6 ripped to 4"  6"      square    square     1

    Unrecognized shapes
      solid 3: no lumber in the list is 3/4" x 1 1/2"

    3 solids: 2 pieces in 2 groups, 1 unrecognized

    """
  with_tool(() => {
    write_file("lumber", sample_lumber)
    write_file("deck", model_of([
      board(1.5, 4.0, 6.0),
      board(1.5, 6.0, 9.25),
      board(0.75, 1.5, 96.0),
    ]))
    expect run_command("cut deck lumber") == CommandResult { stdout }
  })
}

// A piece that's `length` from long point to long point, with these miters toward each other.
fn short_piece(thickness: F64, width: F64, length: F64, left: F64, right: F64) -> Shape {
  (near, far) = (sawn(left, 0.0), sawn(right, 0.0))
  board(thickness, width, length - (near.back + far.back) * width / 2.0, near, far)
}

test "a mitered piece is ripped even if it's wider than it's long" with scenarios {
  stdout = """
    Label  Qty  Lumber                  Length  Left end        Right end       Solids
    A        1  2x10 ripped to 8"       6"      miter 15° back  miter 15° back  3
    B        1  5/4x6 ripped to 4 1/2"  4"      square          miter 30° back  1
    C        1  5/4x6 ripped to 4"      4 1/2"  square          square          6
    D        1  5/4x6 ripped to 3 1/4"  3"      square          miter 30° back  2

    Lay each board on a wide face. Lengths run from long point to long point, and angles are
    saw settings. Front, back, top and bottom say where the long point of the cut is.

    Unrecognized shapes
      solid 4: not a plain board with one straight cut at each end
      solid 5: not a plain board with one straight cut at each end

    6 solids: 4 pieces in 4 groups, 2 unrecognized

    """
  with_tool(() => {
    write_file("lumber", sample_lumber_for_sale)
    write_file("deck", model_of([
      short_piece(1.0, 4.5, 4.0, 0.0, 30.0),
      short_piece(1.0, 3.25, 3.0, 0.0, 30.0),
      short_piece(1.5, 8.0, 6.0, 15.0, 15.0),
      short_piece(1.0, 6.0, 4.0, 0.0, 30.0),
      slab([(0.0, 0.0), (133.0, 0.0), (133.0, 3.0), (0.0, 3.5)], 1.0),
      board(1.0, 4.5, 4.0),
    ]))
    expect run_command("cut deck lumber") == CommandResult { stdout }
  })
}

// ## The width of a rip

// By way of the nearest 64th, which is 4 1/32", the first of these would go up too.
test "a rip's width is rounded just once, as a length is" {
  expect summary(board(1.5, 4.025, 96.0)) == "2x6 ripped to 4\", 96\""
  expect summary(board(1.5, 4.03, 96.0)) == "2x6 ripped to 4 1/16\", 96\""
}

test "a strip that's ripped square is the same piece on any side" {
  width = each(1.5, 1.52)
  mitered = finding_for(board(1.5, width, 48.0, right: sawn(10.0, 0.0)))
  expect mitered is :piece(piece) and piece.ripped_to == 96
  expect finding_for(board(1.5, width, 48.0, right: sawn(0.0, 10.0))) == mitered
}

// Both sizes are 1 17/32" to the nearest 64th, but they go to different 16ths.
test "a strip's width is its larger size, however little larger" {
  strip = each(board(1.525, 1.535, 48.0), board(1.535, 1.525, 48.0))
  expect summary(strip) == "2x4 ripped to 1 9/16\", 48\""
}

test "rips are grouped and labeled by their printed widths" with scenarios {
  stdout = """
    Label  Qty  Lumber                   Length  Left end  Right end  Solids
    A        1  5/4x6 ripped to 3 5/16"  133"    square    square     3
    B        2  5/4x6 ripped to 3 1/4"   133"    square    square     1-2

    3 solids: 3 pieces in 2 groups, 0 unrecognized

    """
  with_tool(() => {
    write_file("lumber", sample_lumber)
    write_file("deck", model_of([3.24, 3.26, 3.3].map(width => board(1.0, width, 133.0))))
    expect run_command("cut deck lumber") == CommandResult { stdout }
    expect model.decode(saved_deck()).labels == ["B", "B", "A"]
  })
}

// Widths in 128ths of an inch often fall exactly halfway between two marks.
test "moving or rotating a ripped board never changes its piece" (
  extra: u8,
  left: Setting,
  right: Setting,
  motion: Motion,
) {
  for width in [1.5 + F64(extra % 8) / 128.0, 1.5 + F64(extra) / 128.0] {
    for shape in [
      board(1.5, width, 20.0, left.slope(), right.slope()),
      board(1.5, width, width),
      board(1.5, width + 3.0, 3.0, right: sawn(F64(right.miter) / 20.0, 0.0)),
      slab([(0.0, 0.0), (width, 0.0), (0.0, width + F64(extra % 5))], 1.5),
    ] {
      expect finding_for(motion.apply(shape)) == finding_for(shape)
    }
  }
}

// ## The lumber that a rip comes from

// Follows the owner's words for a long board, whose sizes are whole 64ths. Returns a line and a
// rip.
fn by_the_owner(stocks: [Stock], thickness: Size, width: Size) -> (Size, Size)? {
  var best: Size? = none
  for at, stock in stocks {
    miss = (stock.thickness - thickness).abs()
    if miss > 2 or stock.width <= width { continue }
    if best is some(so_far) {
      rival = stocks[so_far]
      if stock.width > rival.width { continue }
      if stock.width == rival.width and miss >= (rival.thickness - thickness).abs() { continue }
    }

    best = at
  }

  (try best, (width + 2) / 4 * 4)
}

test "a board gets the lumber and the rip that the owner would choose" (seed: u32) {
  var rng = random.new(u64(seed))
  stocks = List.filled_by(1 + rng.below(8), at => {
    Stock { name: "{at}", thickness: 61 + rng.below(7), width: 70 + 3 * rng.below(8) }
  })

  for _ in 0..10 {
    (thickness, width) = (60 + rng.below(9), 68 + rng.below(28))
    shape = board(F64(thickness) / 64.0, F64(width) / 64.0, 48.0)
    found = finding_for(shape, stocks)
    if stocks.any(
      stock => max((stock.thickness - thickness).abs(), (stock.width - width).abs()) <= 2
    ) {
      expect found is :piece(piece) and piece.ripped_to is none
    } else if by_the_owner(stocks, thickness, width) is some((stock, ripped)) {
      expect found == :piece(Piece(stock, 48 * 64, Cuts {}, ripped))
    } else {
      expect found == :unrecognized(:no_lumber(thickness, width))
    }
  }
}

test "the sample's joists and rails are ripped if only wider lumber is listed" with scenarios {
  lumber_text = """
    name,thickness,width,lengths
    4x4,3 1/2,3 1/2,
    2x12,1 1/2,11 1/4,
    2x10,1 1/2,9 1/4,
    5/4x6,1,5 1/2,
    """
  rows = """
    Label  Qty  Lumber                 Length     Left end        Right end                           Solids
    A        2  4x4                    30"        square          square                              3-4
    B        2  4x4                    23 1/2"    miter 45° back  miter 45° back                      7-8
    C        2  2x10                   144"       square          square                              5-6
    D        2  2x10 ripped to 7 1/4"  144"       square          square                              9-10
    E       10  2x10 ripped to 7 1/4"  117"       square          square                              11-20
    F        8  2x10 ripped to 7 1/4"  14 1/2"    square          square                              21-28
    G        1  2x10 ripped to 7 1/4"  13"        square          square                              29
    H        1  2x10 ripped to 3 1/2"  60 15/16"  square          miter 10° back, bevel 38.3° top     66
    I        1  2x10 ripped to 3 1/2"  60 15/16"  square          miter 10° back, bevel 38.3° bottom  65
    J        2  5/4x6                  144"       miter 45° back  miter 45° back                      30-31
    K       19  5/4x6                  133"       square          square                              34-52
    L        2  5/4x6                  120"       miter 45° back  miter 45° back                      32-33
    M       10  5/4x6                  36"        square          square                              55-64
    """
  with_tool(() => {
    expect cut_sample("", lumber_text) == CommandResult { stdout: sample_list_with(rows) }
  })
}

test "the sample's rips come from the narrowest lumber, the closest and then the first"
    with scenarios {
  lumber_text = """
    name,thickness,width,lengths
    4x4,3 1/2,3 1/2,8 10 12
    2x10,1 1/2,9 1/4,12 16
    2x8,1 1/2,7 1/4,8 12 16
    true,1,9 1/4,
    heavy,1 3/64,6,
    thick,1 1/32,7 1/4,
    over,1 1/64,7 1/4,
    under,63/64,7 1/4,
    """
  rows = """
    Label  Qty  Lumber                 Length     Left end        Right end                           Solids
    A        2  4x4                    30"        square          square                              3-4
    B        2  4x4                    23 1/2"    miter 45° back  miter 45° back                      7-8
    C        2  2x10                   144"       square          square                              5-6
    D        2  2x8                    144"       square          square                              9-10
    E       10  2x8                    117"       square          square                              11-20
    F        8  2x8                    14 1/2"    square          square                              21-28
    G        1  2x8                    13"        square          square                              29
    H        1  2x8 ripped to 3 1/2"   60 15/16"  square          miter 10° back, bevel 38.3° top     66
    I        1  2x8 ripped to 3 1/2"   60 15/16"  square          miter 10° back, bevel 38.3° bottom  65
    J        2  over ripped to 5 1/2"  144"       miter 45° back  miter 45° back                      30-31
    K       19  over ripped to 5 1/2"  133"       square          square                              34-52
    L        2  over ripped to 5 1/2"  120"       miter 45° back  miter 45° back                      32-33
    M       10  over ripped to 5 1/2"  36"        square          square                              55-64
    """
  with_tool(() => {
    expect cut_sample("", lumber_text) == CommandResult { stdout: sample_list_with(rows) }
  })
}

test "the sample's decking is ripped from lumber that's 3/64\" wider, but its rails match"
    with scenarios {
  lumber_text = """
    name,thickness,width,lengths
    4x4,3 1/2,3 1/2,8 10 12
    2x10,1 1/2,9 1/4,12 16
    2x8,1 1/2,7 1/4,8 12 16
    2x4,1 1/2,3 17/32,
    5/4x6,1,5 35/64,
    """
  rows = """
    Label  Qty  Lumber                  Length     Left end        Right end                           Solids
    A        2  4x4                     30"        square          square                              3-4
    B        2  4x4                     23 1/2"    miter 45° back  miter 45° back                      7-8
    C        2  2x10                    144"       square          square                              5-6
    D        2  2x8                     144"       square          square                              9-10
    E       10  2x8                     117"       square          square                              11-20
    F        8  2x8                     14 1/2"    square          square                              21-28
    G        1  2x8                     13"        square          square                              29
    H        1  2x4                     60 15/16"  square          miter 10° back, bevel 38.3° top     66
    I        1  2x4                     60 15/16"  square          miter 10° back, bevel 38.3° bottom  65
    J        2  5/4x6 ripped to 5 1/2"  144"       miter 45° back  miter 45° back                      30-31
    K       19  5/4x6 ripped to 5 1/2"  133"       square          square                              34-52
    L        2  5/4x6 ripped to 5 1/2"  120"       miter 45° back  miter 45° back                      32-33
    M       10  5/4x6 ripped to 5 1/2"  36"        square          square                              55-64
    """
  with_tool(() => {
    expect cut_sample("", lumber_text) == CommandResult { stdout: sample_list_with(rows) }
  })
}

test "the sample's solids keep their reasons if no lumber is both as thick and wider"
    with scenarios {
  lumber_text = """
    name,thickness,width,lengths
    6x6,5 1/2,5 1/2,
    2x8,1 1/2,7 1/4,
    2x6,1 1/2,5 1/2,
    2x2,1 1/2,1 1/2,
    5/4x4,1,3 1/2,
    """
  rows = """
    Label  Qty  Lumber                Length     Left end  Right end                           Solids
    A        2  2x8                   144"       square    square                              9-10
    B       10  2x8                   117"       square    square                              11-20
    C        8  2x8                   14 1/2"    square    square                              21-28
    D        1  2x8                   13"        square    square                              29
    E        1  2x6 ripped to 3 1/2"  60 15/16"  square    miter 10° back, bevel 38.3° top     66
    F        1  2x6 ripped to 3 1/2"  60 15/16"  square    miter 10° back, bevel 38.3° bottom  65
    """
  var reasons = ""
  for solid in 1..=64 {
    reason = match solid {
      1 | 2 | 53 | 54 => "not a plain board with one straight cut at each end"
      3 | 4 | 7 | 8 => "no lumber in the list is 3 1/2\" x 3 1/2\""
      5 | 6 => "no lumber in the list is 1 1/2\" x 9 1/4\""
      9..=29 => continue
      else => "no lumber in the list is 1\" x 5 1/2\""
    }

    reasons.add("  solid {solid}: {reason}\n")
  }

  head = sample_list_with(rows).cut_text("  solid 1:").0
  stdout = "{head}{reasons}\n66 solids: 23 pieces in 6 groups, 43 unrecognized\n"
  with_tool(() => {
    expect cut_sample("", lumber_text) == CommandResult { stdout }
  })
}
