// Keeps track of which tests have a result in the record that's being read.
import model { TestIndex }

// `ticked_in` has the round in which each test was last ticked. Clearing just begins a new round,
// so a short record is quick to read however long the test list is.
pub type Checklist { ticked_in: List<Size>, round: Size }
  claim every round in @ticked_in { round <= @round }

pub spec fn Checklist.has(self, test: Int) -> Bool { @ticked_in.get(test) == @round }

pub fn Checklist.new(test_count: Size) -> Checklist {
  Checklist { ticked_in: List.filled(test_count, 0), round: 1 }
}

pub fn Checklist.clear(edit self) {
  claim every test: Int { not @has(test) }

  @round += 1
}

pub fn Checklist.tick(edit self, test: TestIndex) {
  claim every other: Int { @has(other) == (other == test or (old self).has(other)) }

  @ticked_in[test] = @round
}

// The number of tests before the first one that isn't ticked.
pub fn Checklist.covered(self) -> Size {
  claim not @has(result) and every test in 0..result { @has(test) }

  @ticked_in.find_where(round => round != @round) else @ticked_in.size
}
