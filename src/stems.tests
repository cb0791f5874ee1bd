test "a bucket keeps the latest leaf of each of its last four hashes" {
  var cache = StemCache.new(0)
  expect cache.guess(0) is none
  for n in 0..5 { cache.note(u64(2 * n), n) }
  cache.note(4, 9)
  expect [0, 2, 4, 6, 8].map(hash => cache.guess(u64(hash)) else -1) == [-1, 1, 9, 3, 4]
}
