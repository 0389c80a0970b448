test are_permitted {
  [], [0]           => true
  [0, 0], [2, 0]    => true
  [0, 0, 0], [2, 3] => false
  [1, 0, 1], [1, 2] => true
  [1, 0, 1], [2, 1] => false
  [2], [3, 3]       => false
}
