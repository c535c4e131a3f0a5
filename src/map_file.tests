import ./sample

// Loads the sample map after one edit to its text.
fn edited(before: Str, after: Str) -> Terminal {
  json.decode_strict<MapFile>(sample.map_json.replace(before, after)).to_terminal()
}

fn problem_after(before: Str, after: Str) -> Text {
  _ = edited(before, after) catch BadMap(bad) { return bad.problem }
  "none"
}

test "checkpoints and escalators are one-way, and other links only if the map says so" {
  one_way = sample.airport().links.filter(link => link.is_one_way).map(link => link.id)
  expect one_way == ["security", "exit", "escalator", "a-belt", "passports"]
}

test "a map that contradicts itself is refused, with the reason" {
  expect problem_after(`"to": "end-b"`, `"to": "end-c"`) == "there's no place end-c"
  expect problem_after(`"to": "end-b"`, `"to": "pier-b"`) == "b1-way ends where it begins"
  expect problem_after(`"area": "public"`, `"area": "open"`) == "there's no secure area open"
  expect problem_after(`"id": "lift"`, `"id": "stairs"`) == "the id stairs is used twice"
  expect problem_after(`"id": "beans"`, `"id": "lift"`) == "the id lift is used twice"
  expect problem_after(`"id": "beans"`, `"id": "chemist"`) == "the id chemist is used twice"
  expect problem_after(`"id": "B1"`, `"id": "A1"`) == "the id A1 is used twice"
  expect problem_after(`["airside", `, `["public", "airside", `)
    == "a secure area can't be called public"
}

test "a map can retire any id but that of one of its own links or shops" {
  for id in ["lift", "beans"] {
    expect problem_after(`"shops":`, "\"retired\": [\"old-shop\", \"{id}\"], \"shops\":")
      == "{id} is retired, but is still on the map"
  }

  airport = edited(`"shops":`, `"retired": ["old-shop", "plaza", "A1", "old-shop"], "shops":`)
  expect airport.retired == Set.of(["old-shop", "plaza", "A1"])
  expect sample.airport().retired.is_empty()
}

test "a map can't open a way around a checkpoint" {
  expect problem_after(`"seconds": 45`, `"seconds": 45, "one_way": false`)
    == "exit can only be one-way"
  expect problem_after(`"seconds": 45`, `"seconds": 45, "also_clears": ["airside"]`)
    == "exit gives clearance in a public area, where nobody has any"
  expect problem_after(`"at": "hall"`, `"at": "hall", "also_cleared": ["airside"]`)
    == "k-hall gives clearance in a public area, where nobody has any"
  expect problem_after(`"seconds": 70`, `"seconds": 70, "also_clears": ["airside"]`)
    == "lift gives clearance, but isn't a checkpoint"
  expect edited(`"area": "international", `, "") fails json.Error { .. }
}

test "an id or a name that could break a reply's lines is refused" {
  expect edited("Sky Meds", `Sky\nOK`) fails json.Error { .. }
  expect edited("sky-meds", "sky meds") fails json.Error { .. }
}

test "there can be 64 secure areas, and no more" {
  for (extra, problem) in [(62, "none"), (63, "there are over 64 secure areas")] {
    ids = List.filled_by(extra, i => "\"area-{i}\", ").join("")
    expect problem_after(`["airside", `, "[{ids}\"airside\", ") == problem
  }
}

// There are 4 public ends, 18 airside ones with two clearances, and 4 international ones with one.
expect sample.airport().search_size() == 4 + 18 * 2 + 4
