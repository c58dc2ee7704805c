// The route that proposes sets of wood for a pattern.
import arrays
import error
import json { Json }
import time { Date }
import server/db
import server/http { SignedIn }
import server/verbs { Verbs }
import ./cutting { Cut }
import ./layout { Placement }
import ./pattern { PartName }
import ./patterns { NamedPattern }
import ./pieces
import ./proposing { propose }
import ./sparing { Use, best_use, bigger_uses }
import ./wood { Piece, Wood }

pub fn add_routes(edit router: http.Router<Text>) {
  router.read("GET /patterns/:id/proposals", show_proposals)
}

type SetCount = Int where 1 <= it <= 10
data Wanted is http.Query { limit: SetCount = 3 }

data BiggerUse is Json { pattern: Text, part: PartName }

data Offer is Json {
  piece_id: Int,
  wood: Wood,
  placements: List<Placement>,
  could_serve: BiggerUse?,
}

data SetView is Json { top: List<Offer>, back: List<Offer>, sides: List<Offer>, neck: List<Offer> }
data ProposalView is Json { sets: List<SetView>, lacking: List<PartName> }

// The search runs after the snapshot has ended, so it holds no connection and delays nobody else.
fn show_proposals(
  _: SignedIn<Text>,
  request: http.Request,
  id: Int,
  wanted: Wanted,
) -> ProposalView {
  (known, attic) = db.snapshot(tx => (patterns.all(edit tx), pieces.attic(edit tx)))
  chosen = error.found(known.first_where(named => named.id == id))
  today = pieces.today()
  request.compute(() => proposal_view(chosen, known, attic, today, wanted.limit))
}

fn proposal_view(
  chosen: NamedPattern,
  known: [NamedPattern],
  attic: [Piece],
  today: Date,
  limit: Size,
) -> ProposalView {
  shapes = known.map(named => named.parts)
  proposal = propose(chosen.parts, shapes, attic, today, limit)
  uses = bigger_uses(chosen.parts, shapes)
  sets = proposal.sets.map(set => {
    [top, back, sides, neck] = arrays.map([set.top, set.back, set.sides, set.neck], cuts => {
      cuts.map(cut => offer(cut, best_use(cut.piece, uses, shapes), known))
    })

    SetView { top, back, sides, neck }
  })

  ProposalView { sets, lacking: proposal.lacking }
}

fn offer(cut: Cut, spared_for: Use?, known: [NamedPattern]) -> Offer {
  Offer {
    piece_id: cut.piece.id,
    wood: cut.piece.wood,
    placements: cut.placements,
    could_serve: spared_for.map(use => BiggerUse {
      pattern: known[use.pattern].name,
      part: use.part,
    }),
  }
}
