// The routes for the knots and cracks that are found once a piece is recorded.
import server/db { Tx }
import server/http { Created, SignedIn, Staff }
import server/verbs { Verbs }
import ./access
import ./piece_checks { check_flaw }
import ./piece_rows { find_row, insert_flaw }
import ./replies { Added }
import ./wood { Flaw }

pub fn add_routes(edit router: http.Router<Text>) {
  router.change("POST /pieces/:id/flaws", add_flaw)
  router.change("DELETE /pieces/:id/flaws/:flaw_id", remove_flaw)
}

fn add_flaw(_: SignedIn<Text>, edit tx: Tx, id: Int, flaw: Flaw) -> Created<Added> {
  check_flaw(flaw, find_row(edit tx, id).wood)
  Created(insert_flaw(edit tx, id, flaw))
}

fn remove_flaw(_: Staff<Text>, edit tx: Tx, id: Int, flaw_id: Int) {
  tx.must_change("delete from {access.flaws()} where piece_id = {id} and id = {flaw_id}")
}
