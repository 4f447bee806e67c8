test share_out {
  6, [2, 0, 6, 4]       => [1, 0, 3, 2]
  3, [1, 1, 1, 1, 1, 1] => [0, 1, 0, 1, 0, 1]
  99, [2, 0, 6]         => [2, 0, 6]
  0, [2, 6]             => [0, 0]
  5, [0, 0]             => [0, 0]
  5, []                 => []
}
