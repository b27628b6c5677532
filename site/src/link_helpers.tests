// Reads a link for the tests that have no browser to do it.
import ./link { Plan, read_plan }

// The link's "?" may be left off.
pub fn query_of(link: Str) -> Map<Text, Text> {
  var query = Map<Text, Text>()
  for pair in (link.strip_prefix("?") else link).split('&') {
    (name, text) = pair.cut('=')
    query[name] = text else ""
  }

  query
}

pub fn plan_of(link: Str) -> Plan { read_plan(query_of(link)) else panic("the link can be read") }
