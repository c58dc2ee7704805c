// Works out what a bigger instrument would lose if a piece were used for this one.
import ./cutting { place_on }
import ./geometry { bounds_of }
import ./pattern { Part, PartName, Pattern }
import ./wood { Piece }

// A part of the pattern at this position. `bulk` is the volume of the box around one blank.
pub data Use { pattern: Size, part: PartName, bulk: Int }

fn bulk_of(part: Part) -> Int {
  spec box = bounds_of(part.outline)
  claim result == (box.right - box.left) * (box.top - box.bottom) * part.thickness
  claim result >= 0

  bounds = bounds_of(part.outline)
  (bounds.right - bounds.left) * (bounds.top - bounds.bottom) * part.thickness
}

// ## The rule

spec fn worth_as(piece: Piece, other: Pattern, part: PartName) -> Int {
  if place_on(piece, other, part, 1) is none { 0 } else { bulk_of(other.part(part)) }
}

// The bulkiest blank that the piece can give an instrument that's bigger than `pattern`, or 0.
pub spec fn worth(piece: Piece, pattern: Pattern, patterns: [Pattern]) -> Int {
  claim result >= 0
  claim every other in patterns {
    every part: PartName {
      if other.size() > pattern.size() { worth_as(piece, other, part) <= result }
    }
  }

  claim result == 0 or any other in patterns {
    other.size() > pattern.size() and any part: PartName { worth_as(piece, other, part) == result }
  }

  other = patterns.last() else return 0
  rest = worth(piece, pattern, patterns[..patterns.size - 1])
  if other.size() <= pattern.size() { return rest }

  plates = max(worth_as(piece, other, :top), worth_as(piece, other, :back))
  max(max(rest, plates), max(worth_as(piece, other, :sides), worth_as(piece, other, :neck)))
}

// ## The search

spec fn Use.is_bigger(self, pattern: Pattern, patterns: [Pattern]) -> Bool {
  @pattern < patterns.size
    and patterns[@pattern].size() > pattern.size()
    and @bulk == bulk_of(patterns[@pattern].part(@part))
}

spec fn has_use(uses: [Use], at: Int, part: PartName) -> Bool {
  any use in uses { use.pattern == at and use.part == part }
}

pub spec fn are_bigger_uses(uses: [Use], pattern: Pattern, patterns: [Pattern]) -> Bool {
  (every use in uses { use.is_bigger(pattern, patterns) })
    and (every at in 0..patterns.size {
      every part: PartName {
        if patterns[at].size() > pattern.size() { has_use(uses, at, part) }
      }
    })
    and every j in 0..uses.size {
      every i in 0..j { uses[i].bulk >= uses[j].bulk }
    }
}

// Returns the parts of every instrument that's bigger than `pattern`, the bulkiest first.
pub fn bigger_uses(pattern: Pattern, patterns: [Pattern]) -> List<Use> {
  claim are_bigger_uses(result, pattern, patterns)

  var uses = List<Use>()
  for at, other in patterns {
    invariant every use in uses { use.is_bigger(pattern, patterns) }
    invariant every done in 0..at {
      every part: PartName {
        if patterns[done].size() > pattern.size() { has_use(uses, done, part) }
      }
    }

    if other.size() <= pattern.size() { continue }
    for part in PartName.all {
      uses.push(Use { pattern: at, part, bulk: bulk_of(other.part(part)) })
    }
  }

  uses.sorted_by(candidate => -candidate.bulk)
}

// Returns the first of `uses` of which the piece can give a blank, clear of its flaws.
pub fn best_use(piece: Piece, uses: [Use], patterns: [Pattern]) -> Use? {
  claim every pattern: Pattern {
    if are_bigger_uses(uses, pattern, patterns) {
      (result?.bulk else 0) == worth(piece, pattern, patterns)
    }
  }

  uses.first_where(
    candidate => place_on(piece, patterns[candidate.pattern], candidate.part, 1) is not none
  )
}
