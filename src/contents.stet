// What a file holds that its metadata doesn't show.
import file_details
import io
import xxh { Xxh64 }
import ./problems { Trouble }

// Extended attributes, which include the access control list.
pub type Attributes = Map<Text, List<u8>>

// Hashes, which tell of a change that left the file's size and modification time alone.
pub data Digest { bytes: u64, attributes: u64 }

pub fn Digest.of(file: io.File) -> Digest {
  var hash = Xxh64.new()
  file.read_with(chunk => hash.add(chunk))
  Digest { bytes: hash.digest(), attributes: hash_attributes(attributes_of(file)) }
}

pub fn hash_attributes(values: Attributes) -> u64 {
  var hash = Xxh64.new()
  for name in values.keys().sorted() {
    hash.add("{name.size} {values[name].size} {name}")
    hash.add(values[name])
  }

  hash.digest()
}

pub fn attributes_of(file: io.File) -> Attributes {
  var values = Map<Text, List<u8>>()
  raw_names = file_details.attributes(file) catch io.Error { reason: :unsupported, .. } {
    return values
  }

  for raw_name in raw_names {
    name = raw_name.utf8() else fail Trouble.not_faithful  // There's no way to ask for it.
    match FileInfo.get_attribute(file.handle, name) {
      :ok(value) => values[name] = value
      :failed(reason) => fail file.error(reason)
    }
  }

  values
}
