fn queue(name: Str, more: Str = "") -> Text {
  `{"name":`
    + json.quote(name)
    + `,"probe":["count"],"worker":["work"],"target_wait_seconds":30`
    + more
    + "}"
}

fn parse(queues: [Text]) -> Config {
  json.decode_strict<Config>(`{"slots":4,"queues":[` + queues.join(",") + "]}")
}

fn complaint(queues: [Text]) -> Text {
  _ = parse(queues) catch e { return "{e}" }
  "none"
}

test "most settings have defaults" {
  mail = Queue { name: "mail", probe: ["count"], worker: ["work"], target_wait: 30s }
  expect parse([queue("mail")])
    == Config { slots: 4, poll_interval: 5s, window: 12, queues: [mail] }
  expect mail.priority == 0 and mail.weight == 1
}

test "times may have fractions" {
  expect parse([queue("a", `,"warm_up_seconds":0.25`)]).queues[0].warm_up == 250ms
}

test "the minimums have to fit in the slots" {
  expect complaint([queue("a", `,"min":2`), queue("b", `,"min":2`)]) == "none"
  expect complaint([queue("a", `,"min":2`), queue("b", `,"min":3`)])
    == "the minimums add up to more than the slots"
}

test "other mistakes are named" {
  expect complaint([]) == "there has to be a queue"
  expect complaint([queue("a"), queue("a")]) == "two queues have the same name"
  expect complaint([queue("a", `,"min":2,"max":1`)]) == `"queues[0]": min is above max`
  expect complaint([queue("a\nb")]) == `"queues[0].name": must be one line of printable text`
  expect complaint([queue("a").replace(`["work"]`, "[]")])
    == `"queues[0].worker": must name a program`
  expect complaint([queue("a").replace("30", "0")])
    == `"queues[0].target_wait_seconds": must be above 0, and at most 1000000000`
}

test "a queue may have a priority and a weight" {
  (priority, weight) = each((-100, 100), (100, 1))
  parsed = parse([queue("a", ",\"priority\":{priority},\"weight\":{weight}")]).queues[0]
  expect parsed.priority == priority and parsed.weight == weight
}

test "any other priority or weight is refused by name" {
  (setting, too_low) = each(("priority", "-101"), ("weight", "0"))
  value = each(too_low, "101", "1.5", `"1"`, "null", "true", "99999999999999999999")
  expect complaint([queue("a", ",\"{setting}\":{value}")]).contains(setting)
}

test "a queue may have a maximum age, which takes the same values as its time to leave" {
  value = each("0.25", "1", "1000000000", "null")
  parsed = parse([queue("a", ",\"max_age_seconds\":{value},\"kill_after_seconds\":{value}")])
  expect parsed.queues[0].max_age == parsed.queues[0].kill_after
  expect parse([queue("a")]).queues[0].max_age is none
}

test "any other maximum age is refused by name" {
  value = each("0", "-1", "1000000001", "1e300", `"1"`, "true", "[]")
  expect complaint([queue("a", ",\"max_age_seconds\":{value}")]).contains("max_age_seconds")
}
