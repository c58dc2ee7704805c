// The routes for the workshop's patterns.
import error
import json { Json }
import sql { Row }
import server/db { Page, Tx }
import server/http { Created, SignedIn, Staff }
import server/owned
import server/verbs { Verbs }
import ./access
import ./pattern { PartName, Pattern }
import ./replies { Added }
import ./wood { Label }

// A pattern can't be edited, so a reservation always means what it did when it was made.
pub fn add_routes(edit router: http.Router<Text>) {
  router.read("GET /patterns", list_patterns)
  router.query("GET /patterns/:id", show_pattern)
  router.change("POST /patterns", add_pattern)
  router.change("DELETE /patterns/:id", remove_pattern)
}

data PatternRow is Row { id: Int, name: Text, parts: json.AsText<Pattern> }
pub data NamedPattern is Json { id: Int, name: Text, parts: Pattern }

fn PatternRow.named(self) -> NamedPattern {
  NamedPattern { id: @id, name: @name, parts: @parts.value }
}

pub fn find(edit tx: Tx, id: Int) -> NamedPattern {
  error.found(tx.find<PatternRow>(access.patterns(), id)).named()
}

// There's no limit on their number, so they're read in batches, as the attic is.
pub fn all() -> List<NamedPattern> {
  var known = List<NamedPattern>()
  db.each_batch<PatternRow>(
    "select * from {access.patterns()} order by id",
    rows => known.append(rows.map(row => row.named())),
  )

  known
}

data ListedPattern is Json, Row { id: Int, name: Text }

fn list_patterns(_: SignedIn<Text>, paging: owned.Wanted<100>) -> Page<ListedPattern> {
  db.page<ListedPattern>(access.patterns(), "id", paging.page())
}

fn show_pattern(_: SignedIn<Text>, edit tx: Tx, id: Int) -> NamedPattern { find(edit tx, id) }

data NewPattern is Json { name: Label, parts: Pattern }

// This isn't a rule of `Part`, since the reply would then name the part and not its field.
fn check_edges(parts: Pattern) {
  for name in PartName.all {
    field = "parts.{name}.edge_thickness"
    _ = error.check_field(field, Size.of(parts.part(name).taper()), "can't be over the thickness")
  }
}

fn add_pattern(_: Staff<Text>, edit tx: Tx, new: NewPattern) -> Created<Added> {
  check_edges(new.parts)
  Created(
    tx.execute_one<Added>("""
      insert into {access.patterns()} (name, parts) values ({new.name}, {json.AsText(new.parts)})
      on conflict (name) do nothing returning id
      """)
      else fail error.conflict("another pattern has that name", code: "name_taken")
  )
}

fn remove_pattern(_: Staff<Text>, edit tx: Tx, id: Int) {
  tx.must_change("delete from {access.patterns()} where id = {id}")
}
