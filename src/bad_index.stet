// The ways in which a file can fail to be a usable index.

pub table BadIndex | message: Str {
  not_an_index     | "this isn't an index that this version can read"
  wrong_size       | "the index is damaged: it isn't the size that it was written with"
  bad_checksum     | "the index is damaged: a checksum doesn't match"
  malformed        | "the index is damaged: its parts don't fit together"
}
