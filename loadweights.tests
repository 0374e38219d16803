const settings = Settings { total: 1000 }
const abc: List<Text> = ["a", "b", "c"]

fn east_and_west() -> Balancer {
  groups = [Group { name: "east", reaches: ["a", "b"] }, Group { name: "west", reaches: abc }]
  Balancer(abc, groups, settings)
}

test "weights start even, and are zero where a group can't reach" {
  tables = east_and_west().tables
  expect abc.map(server => tables[0].weight(server)) == [500, 500, 0]
  expect abc.map(server => tables[1].weight(server)) == [333, 333, 334]
}

test "a fleet that's described wrongly is refused" {
  east = Group { name: "east", reaches: ["a"] }
  expect Balancer(["a", "a"], [east], settings) fails :duplicate_server("a")
  expect Balancer(abc, [east, east], settings) fails :duplicate_group("east")
  expect Balancer(abc, [Group { ..east, reaches: [] }], settings) fails :reaches_nothing("east")
  expect Balancer(["b"], [east], settings) fails :reaches_unknown("east", "a")

  twice = Group { ..east, reaches: ["a", "b", "a"] }
  expect Balancer(abc, [twice], settings) fails :reaches_twice("east", "a")
}

test "a balancer resumes from the tables that are in use" {
  tables: List<Table> = [Table { group: "east", servers: abc, weights: [900, 0, 100] }]
  expect Balancer.resume(abc, tables, settings).tables == tables
}

test "a balancer doesn't resume from weights that break the rules" {
  huge = Int.max_value()
  wrong = each([900, 0, 99], [900, 2, 99], [900, -1, 101], [huge, huge, 1002])
  table = Table { group: "east", servers: abc, weights: wrong }
  expect Balancer.resume(abc, [table], settings) fails :bad_weights("east")
}
