// Works out what each line of my file is to a refresh. A row is a line of the new defaults, or
// after those, the header of a section that they lack.
import ./compose
import ./ini { Content, Document, Entry, Line, Name, Settings }
import ./lineup { Release }
import ./outline
import ./renames { Renames }

pub type Role =
  | gone
  | blank(List<u8>)
  | comment(List<u8>)             // one of my own
  | extra(Entry, previous: Int?)  // under its new name, with my previous line of that setting
  | landmark(row: Int)

pub fn Role.content(self) -> Content {
  match self {
    :blank(text) => :blank(text)
    :comment(text) => :comment(text)
    :extra(entry, _) => :entry(entry)
    :gone | :landmark(_) => panic("this line of mine isn't one to write")
  }
}

pub data Survey {
  roles: List<Role>,            // one for each of my lines
  moved: Set<Int>,              // the lines that a rename takes into another section
  remarks: Map<Int, List<u8>>,  // my trailing comments, with their spacing, by row
  own_headers: List<Content>,   // the rows that follow the new defaults
}

pub spec fn has_nothing_to_place(roles: [Role]) -> Bool {
  every role in roles { role is :gone | :blank(_) | :landmark(_) }
}

spec fn has_only_stock_comments(lines: [Line], stock: Set<List<u8>>) -> Bool {
  every line in lines { stock.has(line.comment()) }
}

// `decided` has the merged values. Neither `local` nor the new defaults may repeat a header.
pub fn of(local: Document, remembered: Document, release: Release, decided: Settings) -> Survey {
  claim if local == remembered and ini.has_settings(release.defaults.lines, decided) {
    has_nothing_to_place(result.roles)
      and result.remarks.is_empty()
      and result.own_headers.is_empty()
  }

  stock = remembered.comments().union(release.defaults.comments())
  var survey = Survey {
    roles: roles_without_settings(local.lines, release.defaults.lines, stock),
    moved: Set(),
    remarks: Map(),
    own_headers: [],
  }

  survey.keep_settings(local.lines, release, decided)
  survey.keep_remarks(local.lines, stock)
  survey.keep_own_sections(local, remembered, release.defaults, stock)
  survey
}

fn has_my_comment(line: Line, stock: Set<List<u8>>) -> Bool {
  not line.comment().is_empty() and not stock.has(line.comment())
}

// Returns the roles as they'd be if every setting went, and so did each header that has no row yet.
fn roles_without_settings(lines: [Line], defaults: [Line], stock: Set<List<u8>>) -> List<Role> {
  claim if has_only_stock_comments(lines, stock) { has_nothing_to_place(result) }

  rows = rows_by_sign(defaults)
  var roles = List<Role>(), section = List<u8>()
  for line in lines {
    if line.content is :header(_, name) { section = name }
    roles.push(match line.content {
      :blank(text) => :blank(text)
      :comment(text) if has_my_comment(line, stock) => :comment(text)
      :entry(entry) if has_my_comment(line, stock) => :comment(compose.comment_line(entry))
      :entry(_) => :gone
      :comment(text) => landmark_if_unique(rows, :comment(copy section, text.trim()))
      :header(_, name) => landmark_if_unique(rows, :header(name))
    })
  }

  roles
}

// What a header or a comment line is known by in both files.
type Sign = header(section: List<u8>) | comment(under: List<u8>, text: List<u8>)

fn rows_by_sign(defaults: [Line]) -> Map<Sign, List<Int>> {
  var rows = Map<Sign, List<Int>>(), section = List<u8>()
  for row, line in defaults {
    match line.content {
      :header(_, name) => {
        section = name
        rows[:header(name)] = [row]
      }
      :comment(text) => rows.get_or_insert(:comment(copy section, text.trim()), []).push(row)
      :blank(_) | :entry(_) => {}
    }
  }

  rows
}

fn landmark_if_unique(rows: Map<Sign, List<Int>>, sign: Sign) -> Role {
  if rows.get(sign) is some([row]) { :landmark(row) } else { :gone }
}

fn rows_by_name(defaults: [Line]) -> Map<Name, List<Int>> {
  claim every name: Name {
    (result.get(name) else []).size == ini.values_of(defaults, name).size
  }

  var rows = Map<Name, List<Int>>()
  for row, line in defaults {
    if line.content is :entry(entry) { rows.get_or_insert(entry.name, []).push(row) }
  }

  rows
}

// Returns my lines of each setting after renames, in the order of its values. As in any upgrade,
// those from other sections come last.
fn lines_by_name(lines: [Line], declared: Renames) -> Map<Name, List<Int>> {
  var found = Map<Name, List<Int>>()
  for has_moved in [false, true] {
    for at, line in lines {
      :entry(entry) = line.content else continue
      name = declared.follow(entry.name)
      if (name.section != entry.name.section) == has_moved {
        found.get_or_insert(name, []).push(at)
      }
    }
  }

  found
}

// A setting keeps as many of my lines as it has values. Those beyond the package's are extras.
fn Survey.keep_settings(edit self, lines: [Line], release: Release, decided: Settings) {
  claim if has_nothing_to_place(old @roles) and ini.has_settings(release.defaults.lines, decided) {
    has_nothing_to_place(@roles)
  }

  package_rows = rows_by_name(release.defaults.lines)
  for name, mine in lines_by_name(lines, release.renames) {
    rows = package_rows.get(name) else []
    for position, at in mine.first_items((decided.get(name) else []).size) {
      :entry(entry) = lines[at].content else panic("only settings are listed by name")
      @roles[at] = if position < rows.size {
        :landmark(rows[position])
      } else {
        :extra(Entry { ..entry, name }, mine.get(position - 1))
      }

      if name.section != entry.name.section {
        for carried in outline.comments_start(lines, at)..=at { @moved.add(carried) }
      }
    }
  }
}

fn Survey.keep_remarks(edit self, lines: [Line], stock: Set<List<u8>>) {
  claim if has_only_stock_comments(lines, stock) { identical(self, old self) }

  for at, line in lines {
    if @roles[at] is :landmark(row) and has_my_comment(line, stock) { @remarks[row] = line.tail() }
  }
}

// Gives a row to each section that stays although the new defaults lack it.
fn Survey.keep_own_sections(
  edit self,
  local: Document,
  remembered: Document,
  defaults: Document,
  stock: Set<List<u8>>,
) {
  claim if local == remembered
      and has_only_stock_comments(local.lines, stock)
      and has_nothing_to_place(old @roles) {
    identical(self, old self)
  }

  (was, now) = (remembered.section_names(), defaults.section_names())
  with_extras = Set.of(@roles.filter_map(role => section_of_extra(role)))
  for section in outline.sections(local.lines) {
    if now.has(section.name) { continue }
    header = local.lines[section.body - 1]
    has_mine =
      with_extras.has(section.name) or has_my_comment(header, stock) or @leaves_comment_in(section)
    if was.has(section.name) and not has_mine { continue }
    @roles[section.body - 1] = :landmark(defaults.lines.size + @own_headers.size)
    @own_headers.push(header.content)
  }

  for name in with_extras.difference(now.union(local.section_names())) {
    @own_headers.push(compose.header(name))
  }
}

fn section_of_extra(role: Role) -> List<u8>? {
  :extra(entry, _) = role else return none
  entry.name.section
}

fn Survey.leaves_comment_in(self, section: outline.Section) -> Bool {
  for at in section.body..section.end {
    if @roles[at] is :comment(_) and not @moved.has(at) { return true }
  }

  false
}
