// Settings files for generated tests.
import ./ini

// Files are generated from few names and values, so that they often overlap.
pub table Place | header: Str | key: Str | label: Str {
  top_a         | ""          | "a"      | "a"
  s_a           | "[s]"       | "a"      | "[s] a"
  s_b           | "[s]"       | "b"      | "[s] b"
  t_b           | "[t]"       | "b"      | "[t] b"
}

pub table Value | text: Str {
  one           | "1"
  two           | "2"
  empty         | ""
  color         | "#fff"
  one_and_color | "1 #fff"
  open_quote    | "\"x"
}

pub type Remark = no_remark | above | beside
pub data Item { place: Place, value: Value, remark: Remark }

// Returns a file with these items, and the comments that are in it.
pub fn written(items: [Item], author: Str, ending: Str = "\n") -> (Text, List<Text>) {
  var lines = List<Text>(), comments = List<Text>(), header = ""
  for at, item in items.sorted_by(item => item.place != :top_a) {
    if item.place.header != header { lines.push(item.place.header) }
    header = item.place.header
    comment = "# {author} {at}."
    is_beside = item.remark == :beside and item.value != :open_quote
    if item.remark == :above { lines.push(comment) }
    if item.remark == :above or is_beside { comments.push(comment) }
    lines.push("{item.place.key} = {item.value.text}" + if is_beside { " {comment}" } else { "" })
  }

  (lines.join(ending), comments)
}

pub fn values_at(items: [Item], place: Place) -> List<Text> {
  items.filter(item => item.place == place).map(item => "{item.value.text}")
}

pub fn values_in(file: [u8], label: Str) -> List<Text> {
  for name, values in ini.parse(file).settings() {
    if name.label() == label.bytes { return values.map(value => value.utf8_lossy()) }
  }

  []
}

pub type Edit = untouched | deleted | changed(Value)

// Most of a real file is as the package shipped it.
pub fn edited(items: [Item], edits: [Edit], added: Item?) -> List<Item> {
  var out = List<Item>()
  for at, item in items {
    match edits.get(at) else :untouched {
      :untouched => out.push(item)
      :deleted => {}
      :changed(value) => out.push(Item { ..item, value })
    }
  }

  if added is some(item) { out.push(item) }
  out
}

pub data Changes { edits: List<Edit>, added: Item? }

pub fn changed(items: [Item], changes: Changes?) -> List<Item> {
  if changes is some(made) { edited(items, made.edits, made.added) } else { items }
}
