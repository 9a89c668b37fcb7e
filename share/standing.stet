// Where an owner stands in a field. It's shared so that the page can use its method too.
import ./dividing { Stake }

// `stake` and `fair_share` count the trucks that are on the road. `stake` also counts `settled`,
// which is negative if they've given up more than they've gained.
pub data Owner {
  key id: Int,
  name: Text,
  share: Text,
  deliver_to: Text,
  is_you: Bool,
  stake: Stake,
  weighed: Int,
  settled: Int,
  fair_share: Int,
}

// The pounds that they're over their fair share. It's negative if they're short.
pub fn Owner.gap(self) -> Int { @stake.pounds - @fair_share }
