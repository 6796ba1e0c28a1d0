// Assigns records to folds by a keyed hash of their ids.
import codec
import siphash

// Folds are numbered from 1.
pub type Fold = Int where it >= 1
pub type FoldCount = Int where it >= 2, "has to be at least 2"

// The key of the hash, which is written as 32 hex digits.
pub type HashKey { bytes: [u8; 16] }

pub fn HashKey.generate() -> HashKey {
  HashKey.of(Random.bytes(16)) else panic("16 bytes make a key")
}

fn HashKey.of(bytes: [u8]) -> HashKey? {
  if bytes.size != 16 { return none }
  var key: [u8; 16] = [0; 16]
  for at, byte in bytes { key[at] = byte }
  HashKey { bytes: key }
}

pub HashKey is Shown {
  fn text(self) -> Text { codec.hex(@bytes) }
}

pub HashKey is FromText {
  misfit = "has to be 32 hex digits"
  fn read(text: Str) -> HashKey? { HashKey.of(try codec.from_hex(text)) }
}

// All that decides a record's fold, apart from its id.
pub data Split { key: HashKey, count: FoldCount }

// Saved runs rely on this formula, so changing it would move their records.
pub fn Split.fold_of(self, id: Str) -> Fold uses nothing {
  claim 1 <= result <= @count

  Int(siphash.siphash(@key.bytes, id.bytes) % u64(@count)) + 1
}
