import codec

pub fn unhex(text: Str) -> List<u8> { codec.from_hex(text) else panic("not hex") }

// No field has its default, so the bytes hold the saved name of each.
fn full_record() -> Record {
  last_upgrade = LastUpgrade {
    old_file: "a",
    new_file: "b",
    old_defaults: "c",
    old_remembered_edits: [ini.Name { section: [], key: "d".bytes }],
    used_answers: "e",
    is_refresh: true,
  }

  edits = [ini.Name { section: "f".bytes, key: "g".bytes }]
  Record {
    baseline: Baseline { defaults: "h", remembered_edits: edits, last_upgrade },
    pending: Pending {
      seen: "i",
      merged: "j",
      next: Baseline { defaults: "k" },
      is_by_rename: true,
      stamp: Stamp { inode: 1, changed: system.FileTime.from_seconds(2) },
      draft: Identity { inode: 3, modified: system.FileTime.from_seconds(4) },
    },
  }
}

test "a record is saved in the format that's already on people's disks" {
  saved = unhex(
    "63726336343a82ba7583e6832622b368e19a41688682314f3d3669d0c3f9d993fc4161014163a1"
      + "0279a011f041644041654162a10279a011f04167416686c60dfa303b352f9649a35ed1820507b2"
      + "ae0162020082050777de03620400014169416a832622b368e19a416be0604168e654e6cee00c"
  )

  expect encode(full_record()) == saved
  expect decode(saved) == full_record()
}
