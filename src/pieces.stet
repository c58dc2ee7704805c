// The routes by which apprentices record the attic's wood.
import error
import time
import server/db { Tx }
import server/http { Created, SignedIn }
import server/row
import server/verbs { Verbs }
import ./access
import ./accounts { Added }
import ./wood { Wood }

pub fn add_routes(edit router: http.Router<Text>) { router.change("POST /pieces", add_piece) }

fn add_piece(user: SignedIn<Text>, edit tx: Tx, new: Wood) -> Created<Added> {
  error.check(new.cut_on <= time.date(Clock.now()), "cut_on is in the future")
  Created(row.required(tx.execute_one<Added>("""
    insert into {access.pieces(user)}
      (shelf, species, tree, split, cut_on, length, width, thickness, angle, lines_per_cm, flame)
    values (
      {new.shelf}, {new.species}, {new.tree}, {new.split}, {new.cut_on},
      {new.length}, {new.width}, {new.thickness},
      {new.grain.angle}, {new.grain.lines_per_cm}, {new.grain.flame})
    returning id
    """)))
}
