import ./sample { changed, changed_plan }

fn parse_changed(before: Str, after: Str) -> Plan { parse(changed_plan(before, after)) }

test "a plan that doesn't make sense is refused" {
  expect parse_changed(`"name": "12"`, `"name": "11"`) fails :repeated_stand("11")
  expect parse_changed(`"AF12"`, `"EK29"`) fails :repeated_flight("EK29")
  expect parse_changed(`"stand": "14"`, `"stand": "13"`) fails :unknown_stand("13")
  expect parse_changed(`["10L", "10R"]`, `["10L", "10X"]`) fails :unknown_stand("10X")
  expect parse_changed(`["10L", "10R"]`, `["10L", "10"]`) fails :part_is_combined("10", "10")
  expect parse_changed(`"neighbor": "14"`, `"neighbor": "15"`) fails :unknown_stand("15")
  expect parse_changed(`{"stand": "12"`, `{"stand": "2"`) fails :unknown_stand("2")
  expect parse_changed(`"neighbor": "14"`, `"neighbor": "12"`) fails :own_neighbor("12")
  expect parse_changed(`["12", "14"]`, `["12", "41"]`) fails :unknown_stand("41")
  expect parse_changed(`"east"`, `"west"`) fails :repeated_lane("west")
  expect parse_changed("T10:00", "T08:00") fails :departs_too_soon("EK29")
}

fn reason_against(plan: Str) -> Text? {
  _ = parse(plan) catch reason { return "{reason}" }
  none
}

test "a plan with several mistakes is refused for the first of them, in this order" {
  mistakes = [
    (`"name": "14"`, `"name": "12"`, "stand 12 is listed twice"),
    (`"10R", "10R"]`, `"10R", "10R", "10X"]`, "there's no stand 10X"),
    (`"10R"]`, `"10R", "10R"]`, "stand 10 combines 10R twice"),
    (`"neighbor": "12"`, `"neighbor": "11"`, "stand 11 can't be its own neighbor"),
    (`"neighbor": "14"`, `"neighbor": "15"`, "there's no stand 15"),
    (`"11"]`, `"11", "11"]`, "lane west lists stand 11 twice"),
    (`"east"`, `"west"`, "lane west is listed twice"),
    (`["12", "14"]`, `["12", "41"]`, "there's no stand 41"),
    ("T10:00", "T08:00", "flight EK29 has to depart after it arrives"),
    (`"KL07"`, `"AF12"`, "flight AF12 is listed twice"),
    (`"stand": "14"`, `"stand": "13"`, "there's no stand 13"),
  ]

  var plan: Text = sample.plan_json
  for (before, after, reason) in reverse mistakes {
    plan = changed(plan, before, after)
    expect reason_against(plan) == reason
  }
}

type SmallStand = a | b | c
type StandList = List<SmallStand> where it.size <= 4

fn stand_entry(name: Name, combines: List<Name> = []) -> StandEntry {
  StandEntry { name, max_size: :c, arrival_routes: [], combines }
}

test "a list of stands may be short or overlap others, and is refused just if it has a repeat" (
  drawn: StandList,
) {
  var lists: List<List<Name>> = List.filled(4, ["a", "b"])
  lists[each(0..4)] = drawn.map(stand => Name(stand.name))
  contents = json.encode(PlanFile {
    buffer_minutes: 15,
    pushback_minutes: 5,
    stands: SmallStand.all.map(stand => stand_entry(stand.name))
      + [stand_entry("P", lists[0]), stand_entry("Q", lists[1])],
    neighbor_limits: [],
    pushback_lanes: [
      LaneEntry { name: "west", stands: lists[2] },
      LaneEntry { name: "east", stands: lists[3] },
    ],
    flights: [],
  })

  if Set.of(drawn).size == drawn.size {
    expect parse(contents) succeeds
  } else {
    expect parse(contents) fails
  }
}

test "a misspelled or missing field is refused, and not given a default" {
  expect parse_changed(`"max_size"`, `"maxsize"`) fails :bad_json(_)
  expect parse_changed(`"combines"`, `"combine"`) fails :bad_json(_)
  expect parse_changed(`"arrival_route": "domestic",`, "") fails :bad_json(_)
  expect parse_changed(`"size": "F"`, `"size": "G"`) fails :bad_json(_)
  expect parse_changed(`"buffer_minutes": 15`, `"buffer_minutes": -1`) fails :bad_json(_)
  expect parse("") fails :bad_json(_)
}

test "a combined stand takes on its parts' neighbor limits, and they don't take on its own" {
  plan = parse_changed(`{"stand": "12"`, `{"stand": "10R"`)
  expect plan.stands["10"].neighbor_limits.map(limit => limit.neighbor) == ["11", "14"]
  expect plan.stands["10R"].neighbor_limits.map(limit => limit.neighbor) == ["14"]
  expect plan.stands["10L"].neighbor_limits.is_empty()
}

test "the buffer and the pushback may each be from 0 to 1,440 minutes" {
  (field, usual) = each((`"buffer_minutes": `, 15), (`"pushback_minutes": `, 5))
  for minutes in [0, 1440] {
    expect parse_changed("{field}{usual}", "{field}{minutes}") succeeds
  }

  for minutes in [-1, 1441] {
    expect parse_changed("{field}{usual}", "{field}{minutes}") fails :bad_json(_)
  }
}

test "`taxi_in_minutes` may be from 0 to 1,440, and counts as 0 if it's null or left out" {
  (value, expected) = each(("0", 0m), ("3", 3m), ("1440", 24h), ("null", 0m))
  expect parse(sample.with_taxi_in(value)).timing.taxi_in == expected.ms()
  expect sample.plan().timing.taxi_in == 0
}

test "a `combines` that's null counts as left out" {
  var plan = changed_plan(`"passport_control"]}`, `"passport_control"], "combines": null}`)
  plan = changed(plan, `"domestic"]}`, `"domestic"], "combines": null}`)
  expect plan.count("null") == 5 and parse(plan) == sample.plan()
}

// The path of each member of each object, at any depth.
fn member_paths(tree: json.Tree, above: List<Text> = []) -> List<List<Text>> {
  var paths = List<List<Text>>()
  if tree is :list(items) {
    for at, item in items { paths += member_paths(item, above + ["{at}"]) }
  } else if tree is :object(_) {
    for json.Member { name, value } in tree.root().entries() {
      paths.push(above + [name])
      paths += member_paths(value.tree(), above + [name])
    }
  }

  paths
}

fn plan_if_valid(tree: json.Tree) -> Plan? {
  parse(tree.json()) catch _ { none }
}

test "any field of a plan means the same when it's null as when it's left out" {
  // Writing the file out again adds the fields that have defaults.
  whole = json.parse(json.encode(json.decode<PlanFile>(sample.with_taxi_in("3")))).root().tree()
  var optional = Set<Text>()
  for steps in member_paths(whole) {
    path = steps.map(step => step[..])
    var nulled = copy whole, left_out = copy whole
    expect nulled.put_at(path, :null) and left_out.remove_at(path) is not none
    expect plan_if_valid(nulled) == plan_if_valid(left_out)
    if plan_if_valid(nulled) is not none { optional.extend(steps.last_items(1)) }
  }

  expect optional == Set.of<Text>(["taxi_in_minutes", "combines", "neighbor_max_size"])
}

test "a name is 1 to 32 letters, digits or any of - _ . / :" {
  for name in ["x", "azAZ09-_./:", "x".repeat(32)] {
    expect parse_changed("EK29", name).flights[0].name == name
  }

  for name in ["", "x".repeat(33), "EK 29", "É29", `EK\"29`, `EK\\29`] {
    expect parse_changed("EK29", name) fails :bad_json(_)
  }
}
