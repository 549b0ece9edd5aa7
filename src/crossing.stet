// Follows one great-circle arc from cell to cell, in whole numbers.
//
// The arc is the straight line from its start to its end, as seen from the sphere's center. Along
// that line, one site's lead over another changes at a steady rate, so the leads at the two ends
// say where their border is crossed.

import big { Integer }
import ./direction { Direction }
import ./exact { Vector }
import ./hull { Hull }
import ./point { Target }
import ./search/locator { Locator }

// A cell that the arc passes through, and where it leaves that cell or ends.
pub data Passage { cell: Size, exit: Direction }

// The ends can't be opposite. Where the arc meets a corner, or starts on a border, some passages
// may have no length.
pub fn passages(locator: Locator, start: Direction, end: Direction) -> List<Passage> {
  claim every passage in result { passage.cell < locator.hull.points.size }

  line = Line { start: start.exact().vector, end: end.exact().vector, goal: Target(end) }
  var found = List<Passage>(), cell = locator.nearest(start)

  // Each step is to a site that's nearer to the end, so no cell comes twice.
  loop {
    rivals = line.rivals(locator.hull, cell)
    owner = owner_along(cell, rivals)
    next = first_to_overtake(rivals) else {
      found.push(Passage { cell: owner, exit: end })
      return found
    }

    found.push(Passage { cell: owner, exit: line.border_with(next) })
    cell = next.cell
  }
}

// The straight line from the arc's start to its end. `goal` is the end again, for the questions
// that floats can usually answer.
type Line { start: Vector, end: Vector, goal: Target }

// A neighboring cell, with how far its site trails at the arc's start and leads at its end.
type Rival { cell: Size, deficit: Integer, lead: Integer }

// Returns the neighbors that are at least as near to the end. No other can overtake or stay tied.
fn Line.rivals(self, hull: Hull, cell: Size) -> List<Rival> {
  contenders = hull.spokes[cell].filter(spoke => {
    @goal.side_of_border(hull.points[cell], hull.points[spoke.neighbor]) != :inside
  })

  site = hull.points[cell].direction.exact()
  contenders.map(spoke => {
    chord = site.chord_to(hull.points[spoke.neighbor].direction.exact())
    Rival { cell: spoke.neighbor, deficit: @start.dot(chord).neg(), lead: @end.dot(chord) }
  })
}

// An arc that runs along a border belongs to the lower-numbered cell, as each of its points does.
fn owner_along(cell: Size, rivals: [Rival]) -> Size {
  tied =
    rivals.first_where(rival => rival.deficit.is_zero() and rival.lead.is_zero()) else return cell

  min(cell, tied.cell)
}

fn first_to_overtake(rivals: [Rival]) -> Rival? {
  var first: Rival? = none
  for rival in rivals {
    if rival.lead.sign() <= 0 { continue }
    if first is some(other) and not rival.overtakes_before(other) { continue }
    first = rival
  }

  first
}

// A rival overtakes at deficit / (deficit + lead) of the way.
fn Rival.overtakes_before(self, other: Rival) -> Bool {
  @deficit.mul(other.lead).compare(other.deficit.mul(@lead)) < 0
}

fn Line.border_with(self, rival: Rival) -> Direction {
  direction.toward(@start.scale(rival.lead).plus(@end.scale(rival.deficit)).rounded())
}
