// A core sample: the wood along a line from the pith, and the years that it holds.
import ./bore { Piece }
import ./fence_post
import ./plane { Point }
import ./tree { Event, Tree }
import ./weather { Rain }

const char_depth = 2.0

// A year `is_cut` if the core has some of its wood, and left more behind on the same line.
pub data Year { number: Size, rain: Rain, is_missing: Bool, is_cut: Bool }

pub type Stuff = pith | char | post | bark

// A stretch of the core that isn't any year's wood.
pub data Inclusion { stuff: Stuff, from: F64, to: F64 }

// A core `is_whole` if it goes all the way out of the trunk. `bark` is how thick that is on its
// line.
pub type Core {
  pub readonly heading: Point,
  pub readonly length: F64,
  pub readonly is_whole: Bool,
  pub readonly bark: F64,
  pub readonly pieces: List<Piece>,
  pub readonly years: List<Year>,
  pub readonly events: List<Event>,
  pub readonly inclusions: List<Inclusion>,
}
  // The years run on from the first, with none skipped or repeated.
  claim every i in 0..@years.size { @years[i].number == i }
  // Every year that the core crosses is listed.
  claim every piece in @pieces { piece.year < @years.size }
  // A year is marked as missing exactly when the core has none of its wood.
  claim every year in @years {
    year.is_missing == not @pieces.any(piece => piece.year == year.number)
  }

// Bores from the pith to `tip`, or to the outside of the bark if that comes first.
pub fn Core.new(grown: Tree, tip: Point) -> Core {
  // It follows the line that was dragged, and stops short of the tip only if it's whole.
  claim if tip.normalize() is some(toward) { identical(result.heading, toward) }
  claim if result.is_whole {
    not (result.length > tip.length())
  } else {
    identical(result.length, tip.length())
  }

  // It's whole exactly when the tip is past the edge, and past all the wood along that line.
  claim result.is_whole
    == (bore.way_out(grown.nodes, result.heading).0 <= tip.length()
      and every piece in wood_along(grown, result.heading) { piece.to <= tip.length() })
  claim if result.is_whole {
    identical(result.pieces, wood_along(grown, result.heading))
  } else {
    identical(result.pieces, bore.up_to(wood_along(grown, result.heading), result.length))
  }

  // No year that the line reaches before its tip is left out, or marked as missing.
  claim every piece in wood_along(grown, result.heading) {
    if piece.from < tip.length() {
      piece.year < result.years.size and not result.years[piece.year].is_missing
    }
  }

  // A year is cut exactly when it has wood both in the core and beyond its end.
  claim every year in result.years {
    year.is_cut
      == (not year.is_missing and any piece in wood_along(grown, result.heading) {
        piece.year == year.number and piece.to > result.length
      })
  }

  // A whole core has no such year, and any other year with wood has all that the line has.
  claim if result.is_whole {
    every year in result.years { not year.is_cut }
  }

  claim every piece in wood_along(grown, result.heading) {
    if result.years.get(piece.year) is some(year) and not year.is_missing and not year.is_cut {
      any part in result.pieces {
        part.year == piece.year and part.from == piece.from and part.to == piece.to
      }
    }
  }

  // None of its wood is beyond its end, behind the pith or in a post.
  claim every piece in result.pieces {
    not (piece.to > result.length)
      and bore.is_clear(piece.from, piece.to, grown.posts, result.heading)
  }

  // Its rain and its events are the tree's own, for just the years that it lists.
  claim result.years.size <= grown.rings.size
  claim every i in 0..result.years.size { result.years[i].rain == grown.rings[i].rain }
  claim result.events == grown.events.filter(event => event.year < result.years.size)

  // A whole core answers for every year of the tree's life. A shorter one stops at the latest year
  // that it crosses, since it can't tell which of the later ones are missing.
  claim if result.is_whole {
    result.years.size == grown.rings.size
  } else {
    result.years.last()?.is_missing != true
  }

  heading = tip.normalize() else plane.point(1.0, 0.0)
  wood = wood_along(grown, heading)
  (edge_ends, bark) = bore.way_out(grown.nodes, heading)
  wood_ends = past_all(wood, edge_ends)
  is_whole = tip.length() >= wood_ends
  length = if is_whole {
    min(tip.length(), wood_ends + max(bark, char_depth))
  } else {
    tip.length()
  }

  pieces = if is_whole { wood } else { bore.up_to(wood, length) }
  count = if is_whole { grown.age() } else { years_spanned(pieces) }
  left_behind = wood.filter(piece => piece.to > length)
  years = List.filled_by(count, number => {
    has_wood = pieces.any(piece => piece.year == number)
    Year {
      number,
      rain: grown.rings[number].rain,
      is_missing: not has_wood,
      is_cut: has_wood and left_behind.any(piece => piece.year == number),
    }
  })

  events = grown.events.filter(event => event.year < count)
  inclusions = inclusions_along(grown, heading, wood, wood_ends)
    .filter(found => 0.0 <= found.from < length)
    .map(found => Inclusion { ..found, to: min(found.to, length) })
  Core { heading, length, is_whole, bark, pieces, years, events, inclusions }
}

fn wood_along(grown: Tree, heading: Point) -> List<Piece> {
  bore.pieces(grown.rings, grown.posts, heading)
}

// The edge drops crowded nodes, so the very tip of a lip can stand outside it.
fn past_all(wood: [Piece], edge_ends: F64) -> F64 {
  require edge_ends >= 0.0
  claim result >= edge_ends and every piece in wood { not (piece.to > result) }
  claim result == edge_ends or any piece in wood { piece.to == result }

  var farthest = edge_ends
  for piece in wood {
    if piece.to > farthest { farthest = piece.to }
  }

  farthest
}

fn inclusions_along(grown: Tree, heading: Point, wood: [Piece], wood_ends: F64) -> List<Inclusion> {
  var found: List<Inclusion> = [
    Inclusion { stuff: :pith, from: 0.0, to: tree.pith_radius },
    Inclusion { stuff: :bark, from: wood_ends, to: F64.infinity() },
  ]

  for scar in grown.scars {
    if scar.is_char and bore.crossing(heading, scar.along) is some(at_edge) {
      is_way_out = heading.cross(scar.along.to - scar.along.from) > 0.0
      reach = if is_way_out { surface(wood, scar.year, at_edge) } else { at_edge }

      // Under a lip, the line goes on into wood that was there before the fire.
      earlier = wood.first_where(piece => piece.year <= scar.year and piece.to > reach + 0.001)
      to = min(reach + char_depth, earlier?.from else F64.infinity())
      if to > reach { found.push(Inclusion { stuff: :char, from: reach, to }) }
    }
  }

  for post in grown.posts {
    (from, to) = fence_post.through_post(heading, post) else continue
    found.push(Inclusion { stuff: :post, from, to })
  }

  found
}

// Where the line really left the wood in that year, which is a little past the edge if that had
// cut a corner.
fn surface(wood: [Piece], year: Int, at_edge: F64) -> F64 {
  var reach = at_edge
  for piece in wood {
    if piece.year <= year and piece.from - 0.001 < reach < piece.to { reach = piece.to }
  }

  reach
}

fn years_spanned(pieces: [Piece]) -> Size {
  latest = pieces.max_by(piece => piece.year) else return 0
  latest.year + 1
}

pub fn Core.missing_years(self) -> List<Size> {
  @years.filter(year => year.is_missing).map(year => year.number)
}

// How many millimeters of the core are one year's wood.
pub fn Core.width_of(self, year: Int) -> F64 {
  var width = 0.0
  for piece in @pieces {
    if piece.year == year { width += piece.to - piece.from }
  }

  width
}

// The year of the wood that shows this far along the core, or else of the nearest toward the pith.
pub fn Core.year_at(self, reach: F64) -> Size {
  claim result == 0 or (result < @years.size and not @years[result].is_missing)

  // Char is drawn over any later wood, which begins where it does, give or take some rounding.
  cover = @inclusions.first_where(
    found => found.stuff is :pith | :char and found.from <= reach <= found.to
  )
  seen = if cover is some(found) { found.from - 0.001 } else { reach }
  @pieces.last_where(piece => piece.from <= seen)?.year else 0
}

// How far along the core the wood of this year and all before it comes to an end.
pub fn Core.end_of(self, year: Int) -> F64 {
  @pieces.last_where(piece => piece.year <= year)?.to else tree.pith_radius
}
