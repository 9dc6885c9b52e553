import ./sketches { complete }

fn longest_in(sketch: Str, first: Size, end: Size) -> Size {
  longest(complete(sketch), Window { first, end }, 1)
}

test longest_in {
  "", 0, 0         => 0
  "www", 0, 3      => 0
  "..w...w.", 0, 8 => 3
  ".,.w.", 0, 5    => 3  // Just under the threshold is dry, and exactly on it is wet.
  "......", 2, 4   => 2  // Dry days outside the window don't count.
}

fn run_before(sketch: Str, end: Size) -> Size { ending_before(complete(sketch), end, 1) }

test run_before {
  "...", 0    => 0
  "...", 2    => 2
  "..w", 3    => 0
  "...w,.", 6 => 2
}
