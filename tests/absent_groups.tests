// Checks that a group with no volunteers left in it isn't taken for one that's stuck.
import ../fresheyes { Hunt }
import ./helpers { advice, first, hunt_under_way, minute, replace_member }

fn remove(edit hunt: Hunt, people: Str) {
  for person in people.words() { hunt.remove_volunteer(person) }
}

test "a stuck group with no volunteers should be called off, but someone may still step in" {
  var hunt = hunt_under_way(9)
  remove(edit hunt, "v1 v2 v3")
  expect advice(hunt, 19) == [:carry_on] and advice(hunt, 20) == [:call_off]
  expect hunt.verdict("f") == :being_tested

  expect replace_member(edit hunt, "v1", "v4", 20) == "v4 v2 v3"
  expect advice(hunt, 20) == [:give_hint]
}

test "a member who's away is still a volunteer" {
  var hunt = hunt_under_way(9)
  remove(edit hunt, "v1 v2")
  hunt.set_availability("v3", :away)
  expect advice(hunt, 20) == [:give_hint]
}

test "a group that has had all its hints is called off too, even if a leaver is a volunteer" {
  var hunt = hunt_under_way(9)
  _ = replace_member(edit hunt, "v1", "v4", 10)
  for at in [20, 40] { _ = hunt.report_hint(first, minute(at)) }
  expect advice(hunt, 60) == [:give_up]

  remove(edit hunt, "v4 v2 v3")
  expect advice(hunt, 59) == [:carry_on] and advice(hunt, 60) == [:call_off]
}
