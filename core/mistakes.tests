import ./banks { Item }
import ./blueprints { Quota, Section }

const items: List<Item> = [Item { id: "m1", topic: "maps" }, Item { id: "c1", topic: "coins" }]
const maps = Quota { topic: "maps", count: 2 }
const coins = Quota { topic: "coins", count: 1 }

test "a section or a topic can't be given twice" {
  bank = Bank.new(items)
  first = Section { name: "A", quotas: [maps] }
  same_name = Blueprint { sections: [first, Section { name: "A", quotas: [coins] }] }
  same_topic = Blueprint { sections: [first, Section { name: "B", quotas: [maps] }] }
  expect check_blueprint(bank, same_name) fails :duplicate_section("A")
  expect check_blueprint(bank, same_topic) fails :duplicate_topic("maps")
}

test "a bundle can't be asked for by two sections" {
  bank = Bank.new(items, [["m1", "c1"]])
  var sections = [Section { name: "A", quotas: [maps] }, Section { name: "B", quotas: [coins] }]
  expect check_blueprint(bank, Blueprint { sections }) fails :bundle_spans_sections(["m1", "c1"])

  sections[1].quotas[0].count = 0
  expect check_blueprint(bank, Blueprint { sections }) succeeds
}
