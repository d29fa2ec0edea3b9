test "a tree's code reads back" (name: TreeName) { expect read_code(name.code()) == name }

test "a damaged code names no tree" {
  expect read_code(each("", "inga", "inga-", "inga-0", "inga--1", "inga-100000", "oak-1")) is none
}
