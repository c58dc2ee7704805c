// Works out what a bigger instrument would lose if a piece were used for this one.
import ./cutting { place_on }
import ./geometry { bounds_of }
import ./pattern { Part, PartName, Pattern }
import ./wood { Piece }

// A part of the pattern at this position. `bulk` is the volume of the box around one blank.
pub data Use { pattern: Size, part: PartName, bulk: Int }

fn bulk_of(part: Part) -> Int {
  bounds = bounds_of(part.outline)
  (bounds.right - bounds.left) * (bounds.top - bounds.bottom) * part.thickness
}

// Returns the parts of every instrument that's bigger than `pattern`, the bulkiest first.
pub fn bigger_uses(pattern: Pattern, patterns: [Pattern]) -> List<Use> {
  var uses = List<Use>()
  for at, other in patterns {
    if other.size() <= pattern.size() { continue }
    for part in PartName.all {
      uses.push(Use { pattern: at, part, bulk: bulk_of(other.part(part)) })
    }
  }

  uses.sorted_by(candidate => -candidate.bulk)
}

// Returns the first of `uses` of which the piece can give a blank, clear of its flaws.
pub fn best_use(piece: Piece, uses: [Use], patterns: [Pattern]) -> Use? {
  uses.first_where(
    candidate => place_on(piece, patterns[candidate.pattern], candidate.part, 1) is not none
  )
}
