// Remembers a leaf for each stem, which usually saves a search of the index. It may forget one, and
// isn't told when a leaf changes, so its answer is only a guess that the caller has to check.
import ./index { LeafId }

// A hash picks a bucket, which has the last few leaves that were noted there.
pub type StemCache { buckets: List<[Note; ways]> }
  claim @buckets.size > 0

// The tag is part of the hash, and is never 0 once a note is made.
data Note { tag: u32 = 0, leaf: u32 = 0 }

const ways = 4

// Makes an empty cache that's too big to forget many of this many stems.
internal fn StemCache.new(stem_count: Size) -> StemCache {
  proved require stem_count <= 1 << 48
  claim result.is_valid(0)

  StemCache { buckets: List.filled(stem_count + 1, [Note {}; ways]) }
}

pub fn StemCache.suits(self, stem_count: Size) -> Bool { stem_count <= 2 * @buckets.size }

pub inline fn StemCache.guess(self, hash: u64) -> LeafId? {
  claim every count: Size {
    if @is_valid(count) and result is some(id) { id < count }
  }

  var found = -1
  for note in @buckets[@bucket_of(hash)] {
    found = if note.tag == tag_of(hash) { note.leaf } else { found }
  }

  Size.of(found)
}

pub fn StemCache.note(edit self, hash: u64, id: LeafId) {
  claim every count: Size {
    if (old self).is_valid(count) and id < count { @is_valid(count) }
  }

  leaf = u32.of(id) else return
  edit bucket = @buckets[@bucket_of(hash)]
  replaced = bucket.find_where(note => note.tag == tag_of(hash)) else ways - 1
  for way in reverse 0..replaced { bucket[way + 1] = bucket[way] }
  bucket[0] = Note { tag: tag_of(hash), leaf }
}

inline fn StemCache.bucket_of(self, hash: u64) -> Size {
  claim result < @buckets.size

  Size(hash.mul_high(u64(@buckets.size)))
}

inline fn tag_of(hash: u64) -> u32 { u32.wrap(hash) | 1 }

pub spec fn StemCache.is_valid(self, leaf_count: Size) -> Bool {
  every bucket in @buckets {
    every note in bucket { note.tag == 0 or note.leaf < leaf_count }
  }
}
