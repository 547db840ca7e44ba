// Shows whether another tool has changed a saved file. It catches accidents, and not forgery.
//
// A file is a tag, the contents, and the CRC-64 of the contents. With something at each end, a file
// that has lost its start or its end still can't pass for one from before there were checksums.
import crc

const tag = "crc64:"
const sum_size = 8

pub fn wrap(contents: [u8]) -> List<u8> {
  concat([tag, contents, crc.crc64(0, contents).le_bytes()])
}

// Returns none if the checksum is wrong. A file with no tag is from before there were checksums,
// and is returned whole, so the caller has to refuse one whose tag was damaged.
pub fn unwrap(file: [u8]) -> [u8]? {
  rest = file.strip_prefix(tag) else return file
  contents = try rest.slice(0, rest.size - sum_size)
  if rest.le64(contents.size) == crc.crc64(0, contents) { contents } else { none }
}

pub proof fn contents_come_back(contents: [u8]) { claim unwrap(wrap(contents)) == contents }

pub proof fn changed_byte_is_refused(contents: [u8], at: Int, byte: u8) {
  claim if tag.size <= at < wrap(contents).size and byte != wrap(contents)[at] {
    unwrap(wrap(contents).with_item_at(at, byte)) is none
  }

  if 0 <= at - tag.size < contents.size { crc.crc64_shows_change(0, contents, at - tag.size, byte) }
}
