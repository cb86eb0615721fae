// Reads a plan as a route does.
fn is_accepted(body: Str) -> Bool {
  json.decode_strict<Plan>(body).validate() catch _ { return false }
  true
}

fn with_clusters(put_count: Size, delete_count: Size) -> Text {
  json.encode(Plan {
    put: Puts { clusters: List.filled_by(put_count, n => ClusterRow { name: "new-{n}" }) },
    delete: Names { clusters: List.filled_by(delete_count, n => "old-{n}") },
  })
}

test "a plan has 1 to 500 changes" {
  for (puts, deletes) in [(1, 0), (0, 1), (500, 0), (0, 500), (250, 250)] {
    expect is_accepted(with_clusters(puts, deletes))
  }

  for (puts, deletes) in [(0, 0), (501, 0), (0, 501), (250, 251)] {
    expect not is_accepted(with_clusters(puts, deletes))
  }

  expect not is_accepted(each(`{}`, `{"put":{}}`, `{"put":{},"delete":{"hosts":[]}}`))
}

// A list, and a record of its kind that's named "a".
const samples: List<(Text, Text)> = [
  ("clusters", `{"name":"a"}`),
  ("hosts", `{"name":"a","cores":1,"cluster":"a"}`),
  ("links", `{"name":"a","kind":"recovery","from":{"host":"a"},"to":{"host":"b"},"two_way":true}`),
  ("workloads", `{"name":"a","host":"a","products":["a"],"recovery_site":null}`),
  ("contracts", `{"product":"a","price_per_core":1.50,"counts":[]}`),
]

fn putting(list: Str, records: Str) -> Text { "\{\"put\":\{\"{list}\":[{records}]}}" }

test "a plan changes no record twice, though records of different kinds can share a name" {
  for (list, record) in samples {
    expect is_accepted(putting(list, record))
    expect not is_accepted(putting(list, "{record},{record}"))
    expect not is_accepted("\{\"delete\":\{\"{list}\":[\"a\",\"a\"]}}")
    for (other, _) in samples {
      both = "\{\"put\":\{\"{list}\":[{record}]},\"delete\":\{\"{other}\":[\"a\"]}}"
      expect is_accepted(both) == (list != other)
    }
  }
}

test "what's bad input in a PUT is bad in a plan" {
  for (list, record) in samples {
    expect not is_accepted(putting(list, record.replace(`{"`, `{"extra":1,"`)))
    expect not is_accepted(putting(list, `{}`))
    expect not is_accepted("\{\"delete\":\{\"{list}\":[\"ESX-01\"]}}")
  }

  for (at, good, bad) in [
    (0, `"a"`, `".a"`),
    (1, `"name":"a"`, `"name":"ESX-01"`),
    (1, `"name":"a",`, ""),
    (1, `"name":"a"`, `"name":"a","name":"b"`),
    (1, `"cores":1`, `"cores":0`),
    (1, `"cores":1`, `"cores":1,"cores":2`),
    (2, `"recovery"`, `"cluster"`),
    (2, `"b"`, `"a"`),
    (2, `,"two_way":true`, ""),
    (3, `["a"]`, `["a","b","c","d","e","f","g","h","i","j","k"]`),
    (4, `"product":"a"`, `"product":"A"`),
    (4, `"product"`, `"name"`),
    (4, "1.50", "1.505"),
    (4, "1.50", "-1"),
  ] {
    (list, record) = samples[at]
    expect not is_accepted(putting(list, record.replace(good, bad)))
  }
}
