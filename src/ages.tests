// Takes the bytes at age 1, at age 2 and so on.
fn age_for(bytes: [Size], target_bytes: Size) -> Int {
  var tally: Tally = [0; 16]
  tally[1..=bytes.size].copy_from(bytes)
  choose_promotion_age(tally, target_bytes)
}

test age_for {
  [], 0                             => 15
  [8], 0                            => 1
  [0, 0, 8], 0                      => 3
  [40, 40, 40], 39                  => 1
  [40, 40, 40], 79                  => 2
  [40, 40, 40], 80                  => 3
  [40, 40, 40], 120                 => 15
  [80, 0, 0, 8], 80                 => 4
  List.filled(15, Size(8)), 111     => 14
  List.filled(15, Size(8)), 112     => 15
  [1 << 56, 1 << 56], Size(1 << 56) => 2
}
