fn is_quorum(votes: [Bool]) -> Bool { has_quorum(votes, vote => vote) }

test is_quorum {
  [true]                     => true
  [false]                    => false
  [true, false]              => true
  [false, true]              => false
  [true, false, false]       => false
  [false, true, true]        => true
  [true, false, false, true] => true
  [false, true, false, true] => false
  [false, true, true, true]  => true
}
