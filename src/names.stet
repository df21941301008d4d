// The names of one kind that have been read, and the position of each in the lodge's list.
import unicode
import ./csv_table { BadRow }

// The positions are kept by `unicode.name_key`.
pub type Names { kind: Text, positions: Map<Text, Size> }

// `kind` says what is named, for messages.
pub fn Names.new(kind: Str) -> Names { Names { kind, positions: Map() } }

pub fn Names.find(self, name: Str) -> Size? { try @positions.get(unicode.name_key(name)) }

pub fn Names.known(self, name: Str) -> Size {
  @find(name) else fail BadRow { message: "there is no {@kind} \"{name}\"" }
}

pub fn Names.key_of(self, name: Str) -> Text {
  key = unicode.name_key(name)
  if key.is_empty() { fail BadRow { message: "the {@kind} is blank" } }
  key
}

pub fn Names.add(edit self, name: Str) -> Size {
  key = @key_of(name)
  if @positions.has(key) {
    fail BadRow { message: "{@kind} \"{name}\" is listed twice" }
  }

  position = @positions.size
  @positions[key] = position
  position
}
