// The route that proposes sets of wood for a pattern.
import error
import json { Json }
import time { Date }
import server/http { SignedIn }
import server/verbs { Verbs }
import ./calendar
import ./marking { Marking }
import ./pattern { PartName, Pattern }
import ./patterns { NamedPattern }
import ./piece_rows
import ./placement { Placement }
import ./proposing { propose }
import ./sparing { Splits, Use, best_use, bigger_uses, splits_of }
import ./wood { Piece, Wood }

pub fn add_routes(edit router: http.Router<Text>) {
  // A large attic needs more time and memory than a request is usually given. With a `time_limit`,
  // the CPU limit is only on each stretch for which it keeps other requests waiting.
  router.with(http.Options { time_limit: 60s, memory: 512 << 20 }, group => {
    group.read("GET /patterns/:id/proposals", show_proposals)
  })
}

type SetCount = Int where 1 <= it <= 10
data Wanted is http.Query { limit: SetCount = 3 }

data BiggerUse is Json { pattern: Text, part: PartName }

data Offer is Json {
  piece_id: Int,
  wood: Wood,
  placements: List<Placement>,
  could_serve: BiggerUse?,
}

data SetView is Json { top: List<Offer>, back: List<Offer>, sides: List<Offer>, neck: List<Offer> }
data ProposalView is Json { sets: List<SetView>, lacking: List<PartName> }

// The search runs after the reads have ended, so it holds no connection and delays nobody else.
fn show_proposals(
  _: SignedIn<Text>,
  request: http.Request,
  id: Int,
  wanted: Wanted,
) -> ProposalView {
  known = patterns.all()
  chosen = error.found(known.first_where(named => named.id == id))
  (attic, today) = (piece_rows.attic(), calendar.today())
  request.compute(() => proposal_view(chosen, known, attic, today, wanted.limit))
}

spec fn show(offers: [Offer], markings: [Marking]) -> Bool {
  offers.size == markings.size and every i, marking in markings {
    offers[i].piece_id == marking.piece.id
      and offers[i].wood == marking.piece.wood
      and offers[i].placements == marking.placements
  }
}

fn proposal_view(
  chosen: NamedPattern,
  known: [NamedPattern],
  attic: [Piece],
  today: Date,
  limit: Size,
) -> ProposalView {
  // The reply has just what the search found, so its claims hold of the reply.
  claim if propose(
    chosen.parts,
    known.map(named => named.parts),
    attic,
    today,
    limit,
  ) returns found {
    result.lacking == found.lacking
      and result.sets.size == found.sets.size
      and every i, set in found.sets {
        show(result.sets[i].top, set.top)
          and show(result.sets[i].back, set.back)
          and show(result.sets[i].sides, set.sides)
          and show(result.sets[i].neck, set.neck)
      }
  }

  shapes = known.map(named => named.parts)
  proposal = propose(chosen.parts, shapes, attic, today, limit)
  sparing = Sparing {
    uses: bigger_uses(chosen.parts, shapes),
    shapes,
    names: known.map(named => named.name),
    splits: splits_of(attic),
  }

  sets = proposal.sets.map(set => SetView {
    top: offers(set.top, sparing),
    back: offers(set.back, sparing),
    sides: offers(set.sides, sparing),
    neck: offers(set.neck, sparing),
  })

  ProposalView { sets, lacking: proposal.lacking }
}

data Sparing { uses: List<Use>, shapes: List<Pattern>, names: List<Text>, splits: Splits }

fn offers(markings: [Marking], sparing: Sparing) -> List<Offer> {
  markings.map(marking => Offer {
    piece_id: marking.piece.id,
    wood: marking.piece.wood,
    placements: marking.placements,
    could_serve: best_use(marking.piece, sparing.uses, sparing.shapes, sparing.splits)
      .map(use => BiggerUse { pattern: sparing.names[use.pattern], part: use.part }),
  })
}
