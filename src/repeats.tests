// The claims rest on `same_name` and `same_position`, so these try the odd cases of each.
import ./fixtures { airport }

fn kind_for_names(first: Str, second: Str) -> RepeatKind? {
  first_repeat([
    Airport { ..airport(0.0, 0.0), name: first },
    Airport { ..airport(1.0, 1.0), name: second },
  ])?.kind
}

test "names are the same whatever the spaces at their ends, and the case of A to Z" {
  (first, second) = each(("Midway", "  mIDWAY "), ("AZ ", " az"), ("Île", "ÎLE"), ("", "  "))
  expect kind_for_names(first, second) == :same_name
}

test "names that differ in any other way aren't the same" {
  (first, second) = each(
    ("Wake Island", "Wake  Island"),
    ("Wake Island", "WakeIsland"),
    ("Wake Island", "Wake"),
    ("Wake", "Wake\t"),
    ("Wake", "\u{a0}Wake"),
    ("Île", "île"),
    ("@", "`"),
  )
  expect kind_for_names(first, second) is none
}

fn kind_for_places(first: Airport, second: Airport) -> RepeatKind? {
  first_repeat([Airport { ..first, name: "A" }, Airport { ..second, name: "B" }])?.kind
}

test "a position is the same however it's written" {
  (first, second) = each(
    (airport(5.0, -0.0), airport(5.0, 0.0)),
    (airport(-0.0, -180.0), airport(0.0, 180.0)),
    (airport(-90.0, -180.0), airport(-90.0, 7.0)),
  )
  expect kind_for_places(first, second) == :same_position
}

test "positions that are mirrored, or differ in their last bit, aren't the same" {
  (first, second) = each(
    (airport(1.0, 2.0), airport(2.0, 1.0)),
    (airport(1.0, 2.0), airport(1.0, -2.0)),
    (airport(0.0, 0.0), airport(0.0, 5e-324)),
    (airport(0.0, 180.0), airport(0.0, -179.999_999_999_999_97)),
    (airport(89.999_999_999_999_99, 0.0), airport(89.999_999_999_999_99, 45.0)),
  )
  expect kind_for_places(first, second) is none
}
