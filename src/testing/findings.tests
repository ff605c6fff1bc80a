// Asks what one solid is found to be.
import ../drafting { Shape, geometry_of }
import ../inches
import ../links
import ../lumber { Stock }
import ../lumber_list
import ../model { Geometry }
import ../pieces { Finding }

// Takes lines of a lumber list, each with a name, a thickness and a width.
pub fn stocks_of(lines: Str) -> List<Stock> {
  listings = lumber_list.parse("name,thickness,width\n{lines}\n", needs_lengths: false) catch e {
    panic("a test's lumber is sound: {e}")
  }

  listings.map(listing => listing.stock)
}

pub const usual_stocks: List<Stock> =
  stocks_of("2x4,1.5,3.5\n2x6,1.5,5.5\n2x10,1.5,9.25\n4x4,3.5,3.5")

pub fn finding_for(shape: Shape, stocks: [Stock] = usual_stocks) -> Finding {
  finding_in(geometry_of([shape]), stocks)
}

pub fn finding_in(geometry: Geometry, stocks: [Stock] = usual_stocks) -> Finding {
  [finding] = pieces.identify_all(links.check(geometry), stocks) else panic("it has one solid")
  finding
}

// A piece's lumber, rip and length, or the reason that the shape is unrecognized.
pub fn summary(shape: Shape) -> Text {
  match finding_for(shape) {
    :piece(piece) => {
      ripped = piece.ripped_to.map(width => " ripped to {inches.format(width)},") else ""
      "{usual_stocks[piece.stock].name}{ripped} {inches.format(piece.length)}"
    }
    :unrecognized(reason) => "{reason}"
  }
}
