// How much of a page's artwork can still be read once it's trimmed and bound. Positions are
// measured from the top left corner of the untrimmed artwork.
import ./binding { Side }

pub type Millimeters = Decimal(3)

// A kilometer is beyond any book, and keeps every sum far from overflow.
pub const max_length: Millimeters = 1_000_000

pub type Position = Millimeters where -max_length <= it <= max_length
pub type Margin = Millimeters where 0 <= it <= max_length
pub type Length = Millimeters where 0 < it <= max_length

// The printer's measurements.
pub data Paper {
  width: Length,  // of the trimmed page
  height: Length,
  bleed: Margin,   // the artwork beyond each of the four edges, which is cut off
  safety: Margin,  // how far the blade may stray into the top, bottom and outer edges
  gutter: Margin,  // how much of the trimmed page the spine swallows
}

pub data Rectangle { x: Position, y: Position, width: Length, height: Length }

pub type Edge = spine | outer | top | bottom

// A rectangle reaches `depth` beyond the readable area at this edge.
pub data Overrun { edge: Edge, depth: Millimeters }

spec fn distance_from_spine(paper: Paper, side: Side, x: Millimeters) -> Millimeters {
  if side == :right { x - paper.bleed } else { paper.bleed + paper.width - x }
}

// Whether a point of the artwork survives, going by where it lies in the open book.
pub spec fn is_readable(paper: Paper, side: Side, x: Millimeters, y: Millimeters) -> Bool {
  from_spine = distance_from_spine(paper, side, x)
  from_top = y - paper.bleed
  paper.gutter <= from_spine <= paper.width - paper.safety
    and paper.safety <= from_top <= paper.height - paper.safety
}

pub spec fn is_wholly_readable(paper: Paper, side: Side, area: Rectangle) -> Bool {
  is_readable(paper, side, area.x, area.y)
    and is_readable(paper, side, area.x + area.width, area.y + area.height)
}

// How far `area` has to move away from this edge to clear it.
spec fn move_to_clear(paper: Paper, side: Side, area: Rectangle, edge: Edge) -> Millimeters {
  start = distance_from_spine(paper, side, area.x)
  end = distance_from_spine(paper, side, area.x + area.width)
  from_top = area.y - paper.bleed
  match edge {
    :spine => paper.gutter - min(start, end)
    :outer => max(start, end) - (paper.width - paper.safety)
    :top => paper.safety - from_top
    :bottom => from_top + area.height - (paper.height - paper.safety)
  }
}

// Each edge that `area` crosses is listed once with its distance, and no other is.
pub spec fn lists_overruns(listed: [Overrun], paper: Paper, side: Side, area: Rectangle) -> Bool {
  (every edge: Edge {
    (move_to_clear(paper, side, area, edge) > 0) == any overrun in listed { overrun.edge == edge }
  })
    and (every overrun in listed {
      overrun.depth == move_to_clear(paper, side, area, overrun.edge)
    })
    and every at, overrun in listed {
      every earlier in 0..at { listed[earlier].edge != overrun.edge }
    }
}

pub fn Paper.has_readable_area(self) -> Bool {
  @gutter + @safety < @width and @safety * 2 < @height
}

// Returns how far `area` reaches past the limit at this edge, which is 0 or less if it stays clear.
fn Paper.depth_past(self, edge: Edge, side: Side, area: Rectangle) -> Millimeters {
  past_left = @bleed - area.x
  past_right = area.x + area.width - (@bleed + @width)
  match edge {
    :spine => @gutter + if side == :right { past_left } else { past_right }
    :outer => @safety + if side == :right { past_right } else { past_left }
    :top => @safety + @bleed - area.y
    :bottom => @safety + area.y + area.height - (@bleed + @height)
  }
}

// Returns the edges at which some of `area` is lost, on a page that lies on this side of the book.
pub fn Paper.overruns(self, side: Side, area: Rectangle) -> List<Overrun> {
  claim lists_overruns(result, self, side, area)
  claim result.is_empty() == is_wholly_readable(self, side, area)

  // No point of an area that passes is lost.
  claim if result.is_empty() {
    every x: Millimeters {
      every y: Millimeters {
        if area.x <= x <= area.x + area.width and area.y <= y <= area.y + area.height {
          is_readable(self, side, x, y)
        }
      }
    }
  }

  Edge.all
    .map(edge => Overrun { edge, depth: @depth_past(edge, side, area) })
    .filter(overrun => overrun.depth > 0)
}
