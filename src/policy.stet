// The numbers that the editors choose for each puzzle.

pub type Positive = u16 where it >= 1, "must be at least 1"

// How a puzzle is to be tested.
pub data Policy {
  // How many people test it together.
  group_size: Positive = 3,
  // How many clean solves a draft needs in order to pass.
  required_solves: Positive = 2,
  // A draft is sent back for revision after this many setbacks.
  setbacks_before_revision: Positive = 2,
  // For a puzzle that uses other answers, how many groups to hold back for setbacks and revisions,
  // on top of those that its required solves will take. Another such puzzle may use them, if it
  // finds no other group.
  spare_groups: u16 = 2,
  // How long every member has to be free for a group to start.
  session_minutes: Positive = 60,
  // A group is stuck after this long without progress or a hint.
  stuck_minutes: Positive = 20,
  // A group that's still stuck after this many hints should give up.
  max_hints: u16 = 2,
}
