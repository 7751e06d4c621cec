test "options and values are found by name" {
  catalog = Catalog.new([Option.switch("cache"), Option.choice("db", ["sqlite", "pg", "mysql"])])
  expect catalog.find_option("db") == 1 and catalog.find_value(1, "mysql") == 2
  expect catalog.sizes() == [2, 3]
  expect catalog.find_option("DB") fails :unknown_option("DB")
  expect catalog.find_value(0, "yes") fails :unknown_value("cache", "yes")
}

test "options that would make a count wrong are refused" {
  expect Catalog.new([Option.switch("a"), Option.switch("a")]) fails :repeated_option("a")
  expect Catalog.new([Option.choice("a", [])]) fails :no_values("a")
  expect Catalog.new([Option.choice("a", ["x", "y", "x"])]) fails :repeated_value("a", "x")
}
