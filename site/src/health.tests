test health_of {
  0, 0                   => 1000
  4_770_766, 668_000_000 => 993
  50, 100_000            => 1000
  51, 100_000            => 999
  99_951, 100_000        => 0
  900_000, 100_000       => 0
}

expect [1000, 993, 0].map(describe) == ["100.0%", "99.3%", "0.0%"]
