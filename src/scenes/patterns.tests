// The stock patterns, and a maker's own.
import json
import ../main { with_server }
import ../pattern { Part, PartName, Pattern }
import ../samples { block, box_fiddle }
import ./helpers {
  add_apprentice, add_pattern, edges_of, expect_bad_field, maker, new_pattern, parts_of,
}

with main

test "a new workshop has a violin, a viola and a cello" {
  with_server(() => {
    for i, name in ["violin", "viola", "cello"] {
      id = maker().get("/patterns").int_at("items.{i}.id")
      expect maker().get("/patterns/{id}").text_at("name") == name
    }
  })
}

test "patterns are listed in pages" {
  with_server(() => {
    first = maker().get("/patterns?limit=2")
    expect first.json_at("items") == `[{"id":1,"name":"violin"},{"id":2,"name":"viola"}]`
    expect maker().get("/patterns?limit=2&after={first.text_at("next")}").body
      == `{"items":[{"id":3,"name":"cello"}]}`
  })
}

test "only a maker adds and removes patterns, and a top has two halves" {
  with_server(() => {
    (ann, parts) = (add_apprentice("ann"), json.encode(box_fiddle()))
    body = new_pattern("box", box_fiddle())
    expect ann.post("/patterns", body).status() == 403
    expect maker().post("/patterns", body.replace(`"count":2`, `"count":1`)).status() == 400
    expect maker().post("/patterns", body.replace(`"x":260`, `"x":-1`)).status() == 400

    id = maker().post("/patterns", body).int_at("id")
    expect maker().post("/patterns", body).status() == 409
    expect ann.get("/patterns/{id}").json_at("parts") == parts
    expect ann.delete("/patterns/{id}").status() == 403
    expect maker().delete("/patterns/{id}").status() == 204
    expect ann.get("/patterns/{id}").status() == 404
  })
}

test "the stock tops and backs taper" {
  with_server(() => {
    expect [1, 2, 3].map(id => edges_of(id)) == [[7, 7, 0, 0], [8, 8, 0, 0], [12, 12, 0, 0]]
  })
}

test "any part's edge may be from 1 to its thickness, and another is refused by name" {
  with_server(() => {
    part = Part { ..block(100, 40, 17, 2), edge_thickness: 9 }
    parts = Pattern { top: part, back: part, sides: part, neck: part }
    good = new_pattern("box", parts)
    for name in PartName.all {
      shown = `"` + name.name + `":` + json.encode(part)
      for edge in ["0", "18", "-1", "501", "7.5"] {
        bad = good.replace(shown, shown.replace(`ness":9`, `ness":` + edge))
        expect_bad_field(maker().post("/patterns", bad), "parts.{name}.edge_thickness")
      }
    }

    extremes = Pattern {
      ..parts,
      top: Part { ..part, edge_thickness: 1 },
      neck: Part { ..part, edge_thickness: 17 },
    }

    expect parts_of(add_pattern("extremes", extremes).int_at("id")) == extremes
  })
}
