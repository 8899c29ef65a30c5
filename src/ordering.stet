// Orders and divides the repairs, so that every source is repaired before it's copied.
//
// Repairs that borrow from each other, directly or not, form a group, and most groups have just one
// repair. A group comes after those that it borrows from. It's written in passes, each of which
// gives every member a turn to write the pixels whose sources are clean by then. So a repair that
// never borrows back from itself is done in one turn.
import graph
import ./geometry { Patch, Point, Rectangle }
import ./grid { Grid }
import ./winners { Winners }

// A patch to write, and the line of the repair that it's a part of.
pub data Step { patch: Patch, line: Size }

// A repair's group, and its turn in each of that group's passes.
type Place { group: u32, turn: Size }

// A rectangle of one repair's pixels that are all written in the same pass.
type Piece { area: Rectangle, repair: Size, pass: u32 }

// Passes count from 1, and a pixel that isn't to be written has this in place of one.
const no_pass: u32 = 0

// In `repairable`, each pixel has to come after its source, as it does in a Trace.
pub fn order(winners: Winners, repairable: [Point]) -> List<Step> {
  places = place_repairs(winners, repairable)
  var pieces = cut_pieces(winners, assign_passes(winners, repairable, places))
  pieces.sort_by(piece => (places[piece.repair].group, piece.pass, places[piece.repair].turn))
  pieces.map(piece => {
    repair = winners.job.repairs[piece.repair]
    from = repair.patch().source_of(piece.area.corner())
    Step { patch: Patch { area: piece.area, from }, line: repair.line }
  })
}

fn place_repairs(winners: Winners, repairable: [Point]) -> List<Place> {
  var lenders = List.filled(winners.job.repairs.size, Set<Int>())
  for point in repairable {
    if winners.indexes.at(winners.source_of(point)) is some(lender) {
      lenders[winners.index_at(point)].add(lender)
    }
  }

  borrowing = graph.Graph.of(lenders, (edges, set) => edges.add_all(set.keys()))
  groups = borrowing.strongly_connected_components()
  var places = groups.labels.map(group => Place { group, turn: 0 })
  for turn, repair in groups.order { places[repair].turn = turn }
  places
}

// Gives each pixel the first pass in which its source is clean when its repair's turn comes.
fn assign_passes(winners: Winners, repairable: [Point], places: [Place]) -> Grid<u32> {
  var passes = Grid.filled(winners.job.width, winners.job.height, no_pass)
  for point in repairable {
    source = winners.source_of(point)
    place = places[winners.index_at(point)]
    var pass: u32 = 1
    if winners.indexes.at(source) is some(lender) and places[lender].group == place.group {
      pass = passes.at(source) + if places[lender].turn < place.turn { 0 } else { 1 }
    }

    passes.set(point, pass)
  }

  passes
}

fn cut_pieces(winners: Winners, take passes: Grid<u32>) -> List<Piece> {
  var pieces = List<Piece>()
  for y in 0..passes.height {
    for x in 0..passes.width {
      corner = Point { x, y }
      if passes.at(corner) == no_pass { continue }
      piece = grow_piece(winners, passes, corner)
      passes.fill(piece.area, no_pass)
      pieces.push(piece)
    }
  }

  pieces
}

// Grows a piece from its top left pixel, as far right as it can go, and then as far down.
fn grow_piece(winners: Winners, passes: Grid<u32>, corner: Point) -> Piece {
  var right = corner.x + 1, bottom = corner.y + 1
  while right < passes.width and joins(winners, passes, corner, Point { ..corner, x: right }) {
    right += 1
  }

  while bottom < passes.height
      and every x in corner.x..right { joins(winners, passes, corner, Point { x, y: bottom }) } {
    bottom += 1
  }

  area = Rectangle { x: corner.x, y: corner.y, width: right - corner.x, height: bottom - corner.y }
  Piece { area, repair: winners.index_at(corner), pass: passes.at(corner) }
}

fn joins(winners: Winners, passes: Grid<u32>, corner: Point, point: Point) -> Bool {
  passes.at(point) == passes.at(corner) and winners.index_at(point) == winners.index_at(corner)
}
