import ./link_helpers { query_of }

test "a link gives back the whole plan" (plan: Plan) {
  expect read_plan(query_of("{address(plan)}")) == plan
}

test "a link that's cut short anywhere isn't read" (plan: Plan) {
  link = "{address(plan)}"
  for end in 1..link.size { expect read_plan(query_of(link[..end])) is none }
}

test "nonsense in any one field spoils a link" {
  var query = query_of("{address(Plan { setup: example })}")
  query[each(names)] = each("", "x", "4x", "nope")
  expect read_plan(query) is none
}

test "one bad value spoils a link" {
  var query = query_of("{address(Plan { setup: example })}")
  expect read_plan(query) == Plan { setup: example }
  (name, text) = each(
    ("teams", "65"),
    ("courts", "0"),
    ("match", ""),
    ("rest", "-1"),
    ("limit", "0"),
    ("limit", "11"),
    ("sat", "1800-0900"),
    ("sat", "0900-0900"),
    ("sat", "0900-2415"),
    ("sat", "0875-1800"),
    ("sat", "0901-1800"),
    ("lunch", "1200"),
  )
  query[name] = text
  expect read_plan(query) is none
}

test "a link with no open day isn't read" {
  var query = query_of("{address(Plan { setup: example })}")
  query["sat"] = "no"
  query["sun"] = "no"
  expect read_plan(query) is none
}
