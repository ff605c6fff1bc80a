// Chooses which lumber a cross section is, or can be ripped from.

// How far a drawing may be from its lumber in each direction: 1/32".
pub const slack = 2

// Sizes are in 64ths of an inch, and the thickness is the smaller one.
pub data Stock { name: Text, thickness: Size, width: Size }

// No lumber is sold longer than this.
pub const max_feet = 100

// A length that lumber is sold in.
pub type Feet = Int where 1 <= it <= max_feet

// One line of the lumber list. Its lengths are shortest first. They're kept apart from the stock,
// so that the cut list, which is only given stocks, can't depend on them.
pub data Listing { stock: Stock, lengths: List<Feet> }

// Matches a board as it lies on the saw. On its edge it's still the same lumber, which fits that
// way up only if it's square, or nearly so.
pub fn find_as_laid(stocks: [Stock], height: Size, depth: Size) -> Size? {
  claim match find(stocks, min(height, depth), max(height, depth)) {
    some(at) if is_within_a_32nd(stocks[at], height, depth) => result == at
    else => result is none
  }

  claim if result is some(at) {
    at < stocks.size and not has_closer(stocks, stocks[at], height, depth)
  }

  at = try find(stocks, min(height, depth), max(height, depth))
  if misfit(stocks[at], height, depth) <= slack { at } else { none }
}

// Returns the position of the closest lumber that fits, and the first of them if there's a tie.
fn find(stocks: [Stock], thickness: Size, width: Size) -> Size? {
  claim (result is none) == every stock in stocks { not is_within_a_32nd(stock, thickness, width) }
  claim if result is some(at) {
    at < stocks.size and is_within_a_32nd(stocks[at], thickness, width)
  }

  claim if result is some(at) {
    every stock in stocks {
      misfit(stocks[at], thickness, width) <= misfit(stock, thickness, width)
    }
  }

  claim if thickness <= width and result is some(at) {
    not has_closer(stocks, stocks[at], thickness, width)
  }

  // Most readings of a solid fit nothing, and that's much quicker to tell than which is closest.
  if not stocks.any(
    stock => stock.has_thickness(thickness) and (stock.width - width).abs() <= slack
  ) {
    return none
  }

  stocks.find_min_by(stock => {
    total = (stock.thickness - thickness).abs() + (stock.width - width).abs()
    (misfit(stock, thickness, width), total)
  })
}

// Returns the position of the narrowest lumber that's wider than this, and has its thickness. On a
// tie the closest thickness wins, and then the first.
pub fn find_wider(stocks: [Stock], thickness: Size, width: Size) -> Size? {
  claim (result is none) == every stock in stocks { not can_rip(stock, thickness, width) }
  claim if result is some(at) { is_best_to_rip(stocks, at, thickness, width) }

  at = try stocks.find_min_by(stock => {
    (not stock.is_wider(thickness, width), stock.width, (stock.thickness - thickness).abs())
  })

  if stocks[at].is_wider(thickness, width) { at } else { none }
}

// A steel plate under a post has the post's cross section, but nobody should saw it.
pub fn is_slice(length: Size, thickness: Size) -> Bool { length == 0 or length + slack < thickness }

fn Stock.is_wider(self, thickness: Size, width: Size) -> Bool {
  @has_thickness(thickness) and @width > width
}

fn Stock.has_thickness(self, thickness: Size) -> Bool { (@thickness - thickness).abs() <= slack }

fn misfit(stock: Stock, thickness: Size, width: Size) -> Int {
  max((stock.thickness - thickness).abs(), (stock.width - width).abs())
}

spec fn is_within_a_32nd(stock: Stock, thickness: Int, width: Int) -> Bool {
  -2 <= stock.thickness - thickness <= 2 and -2 <= stock.width - width <= 2
}

// Some lumber is nearer than the chosen one to a cross section, whichever way up that was measured:
// it's nearer in one size, and no farther in the other.
pub spec fn has_closer(stocks: [Stock], chosen: Stock, a: Int, b: Int) -> Bool {
  any stock in stocks {
    thickness_gain = (chosen.thickness - min(a, b)).abs() - (stock.thickness - min(a, b)).abs()
    width_gain = (chosen.width - max(a, b)).abs() - (stock.width - max(a, b)).abs()
    thickness_gain >= 0 and width_gain >= 0 and thickness_gain + width_gain > 0
  }
}

pub spec fn can_rip(stock: Stock, thickness: Int, width: Int) -> Bool {
  stock.width > width and -2 <= stock.thickness - thickness <= 2
}

pub spec fn is_best_to_rip(stocks: [Stock], chosen: Size, thickness: Int, width: Int) -> Bool {
  stocks.get(chosen) is some(best)
    and can_rip(best, thickness, width)
    and every at, other in stocks {
      (best_miss, other_miss) =
        ((best.thickness - thickness).abs(), (other.thickness - thickness).abs())
      if can_rip(other, thickness, width) {
        best.width < other.width
          or (best.width == other.width
            and (best_miss < other_miss or (best_miss == other_miss and chosen <= at)))
      }
    }
}
