// Decides where my comments and extras go among the rows of a refreshed file.
import ./frame { Frame }
import ./ini { Line, Name }
import ./outline { Section }
import ./survey { Role, Survey, has_nothing_to_place }

// A gap has the number of the row that follows it. Its spots are written in this order.
pub type Spot =
  | opening
  | below_row(gap: Int)
  | ending(gap: Int)
  | above_row(gap: Int)
  | above_extra(line: Int)
  | below_extra(line: Int)

data Placer { mine: read Survey, theirs: read Frame, spots: List<Spot?> }

// Returns the lines of my file that go in each spot, in my order. The first rule that fits wins.
pub fn place(local: [Line], defaults: [Line], mine: Survey, theirs: Frame) -> Map<Spot, List<Int>> {
  claim if has_nothing_to_place(mine.roles) { result.is_empty() }

  var placer = Placer { mine, theirs, spots: List.filled(local.size, none) }
  placer.place_opening(local)
  for section in outline.sections(local) {
    invariant if has_nothing_to_place(mine.roles) {
      every spot in placer.spots { spot is none }
    }

    placer.place_ending(section)
  }

  placer.place_comments()
  placer.place_extras(local, commented_out_rows(defaults))

  var lines_at = Map<Spot, List<Int>>()
  for at, found in placer.spots {
    if found is some(spot) { lines_at.get_or_insert(spot, []).push(at) }
  }

  lines_at
}

// Comments that open my file still open it, unless they're directly above a setting or a header.
fn Placer.place_opening(edit self, local: [Line]) {
  claim if has_nothing_to_place(@mine.roles) { @spots == old @spots }

  first = local.find_where(line => line.content is not :blank(_)) else return
  var end = first
  while end < local.size and local[end].content is :comment(_) and @mine.roles[end] is :comment(_) {
    end += 1
  }

  if local.get(end)?.content is some(:entry(_) | :header(_, _)) { return }
  for at in first..end { @spots[at] = :opening }
}

// Comments and extras that end a section still end it, with the blank lines above and among them.
fn Placer.place_ending(edit self, section: Section) {
  claim if has_nothing_to_place(@mine.roles) { @spots == old @spots }

  var is_above_mine = false
  for at in reverse section.body..section.end {
    invariant if has_nothing_to_place(@mine.roles) { @spots == old @spots and not is_above_mine }

    if @spots[at] is not none or @mine.roles[at] is :gone | :landmark(_) { return }
    if @mine.moved.has(at) { continue }
    if @mine.roles[at] is not :blank(_) { is_above_mine = true }
    if is_above_mine { @spots[at] = :ending(@theirs.sections[section.name].end) }
  }
}

// A comment goes directly above the next landmark, or else at the file's end.
fn Placer.place_comments(edit self) {
  claim if has_nothing_to_place(@mine.roles) { @spots == old @spots }

  var next = Spot.ending(@theirs.end())
  for at in reverse 0..@spots.size {
    match @mine.roles[at] {
      :landmark(row) => if @theirs.is_written(row) { next = :above_row(row) }
      :extra(_, _) => next = :above_extra(at)
      :comment(_) => if @spots[at] is none { @spots[at] = next }
      :blank(_) | :gone => {}
    }
  }
}

// An extra goes below its setting's previous line, or else where the package shows it commented
// out, or else below the previous landmark.
fn Placer.place_extras(edit self, local: [Line], commented_out: Map<Name, Int>) {
  claim if has_nothing_to_place(@mine.roles) { @spots == old @spots }

  // These are the last landmark under this header, and the last that no rename took up out of it.
  var landmark: Int? = none, landmark_not_above: Int? = none, body = 0
  for at, line in local {
    if line.content is :header(_, name) {
      landmark = none
      landmark_not_above = none
      if @theirs.sections.get(name) is some(section) { body = section.body }
    }

    if @mine.roles[at] is :extra(entry, previous) and @spots[at] is none {
      section = @theirs.sections[entry.name.section]
      @spots[at] = if previous is some(other) {
        @below(other, section)
      } else if commented_out.get(entry.name) is some(row) {
        :below_row(min(row + 1, section.end))
      } else if @mine.moved.has(at) {
        if landmark is some(other) { @below(other, section) } else { :below_row(section.end) }
      } else {
        if landmark_not_above is some(other) { @below(other, section) } else { :below_row(0) }
      }
    }

    gap = @gap_after(@mine.roles[at]) else continue
    landmark = at
    if gap >= body { landmark_not_above = at }
  }
}

// Returns the gap after a landmark, or for an extra, the end of the section that it's in.
fn Placer.gap_after(self, role: Role) -> Int? {
  match role {
    :landmark(row) => if @theirs.is_written(row) { row + 1 } else { none }
    :extra(entry, _) => @theirs.sections[entry.name.section].end
    :comment(_) | :blank(_) | :gone => none
  }
}

// Returns the spot below one of my landmarks, or the section's end if that's outside the section.
fn Placer.below(self, landmark: Int, section: Section) -> Spot {
  role = @mine.roles[landmark]
  gap = @gap_after(role) else panic("this line is no landmark")
  if not (section.body <= gap <= section.end) { return :below_row(section.end) }
  if role is :extra(_, _) { :below_extra(landmark) } else { :below_row(gap) }
}

// Finds the first comment such as `#name = value` for each name, under that name's header.
fn commented_out_rows(defaults: [Line]) -> Map<Name, Int> {
  var rows = Map<Name, Int>(), section = List<u8>()
  for row, line in defaults {
    if line.content is :header(_, name) { section = name }
    if line.content is :comment(text) and ini.commented_out_key(text) is some(key) {
      _ = rows.get_or_insert(Name { section: copy section, key }, row)
    }
  }

  rows
}
