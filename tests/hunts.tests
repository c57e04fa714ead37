// Sets up hunts from a short description, for the tests beside this file.
import ../fresheyes { Hunt }
import ../src/puzzle { Policy }

pub const noon = Moment.from_seconds(1_800_000_000)

// Takes finals as in "a: f g, b: f", where a uses the answers of f and g. The finals are added
// first, and nothing has a draft yet. The volunteers are v1, v2 and so on.
pub fn hunt_of(finals: Str, people: Int) -> Hunt {
  var hunt = Hunt.new(), names = List<Text>(), links = List<(Text, Text)>()
  for part in finals.split(',') {
    (final, feeders) = part.trim().cut(':')
    names.push(final)
    for feeder in (feeders else panic("a final has feeders")).words() {
      links.push((final, feeder))
    }
  }

  for (_, feeder) in links { names.push_unique(feeder) }
  for name in names { hunt.add_puzzle(name, [], Policy {}, noon) }
  for (final, feeder) in links { hunt.link(final, feeder) }
  for person in 1..=people { hunt.set_availability("v{person}", :free_until(noon + 1h)) }
  hunt
}

pub fn submit_drafts(edit hunt: Hunt, names: Str) {
  for name in names.words() { _ = hunt.submit_draft(name) }
}

// Returns a 5 by 5 grid of feeders with a final for each row and column, and the puzzles' names.
// All of them have drafts.
pub fn grid_hunt(people: Int) -> (Hunt, List<Text>) {
  var rows = List<Text>(), columns = List<Text>(), names = List<Text>()
  for i in 0..5 {
    row = List.filled_by(5, j => "f{i}{j}")
    rows.push("row{i}: {row.join(" ")}")
    columns.push("column{i}: {List.filled_by(5, j => "f{j}{i}").join(" ")}")
    names += row + ["row{i}", "column{i}"]
  }

  var hunt = hunt_of((rows + columns).join(", "), people)
  submit_drafts(edit hunt, names.join(" "))
  (hunt, names)
}
