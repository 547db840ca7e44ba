// Follows a file through a run of versions, beside a model of the rules in README.md and NOTES.md.
// Between versions the administrator edits and reorders the file, and the package renames and folds
// settings.
import ./answering { with_answer }
import ./conflicts { Answers }
import ./ini
import ./lineup { Previous, Release }
import ./merge { Answer }
import ./renames
import ./samples { Changes, Item, Place, changed, values_at, values_in, written }
import ./upgrade { Plan }

data Version {
  mine: Changes?,
  order: [u8; 4],  // where each place that has a section goes in the local file
  theirs: Changes?,
  renames: List<(Place, Place)>,
  answers: [Answer?; 4],  // what's said if a place has a conflict
}

type Versions = List<Version> where it.size <= 6

type Steps = Map<Place, Place>

fn final_place(steps: Steps, place: Place) -> Place {
  if steps.get(place) is some(next) { final_place(steps, next) } else { place }
}

// Leaves out the renames that would get the list refused.
fn valid_steps(drawn: [(Place, Place)]) -> Steps {
  var steps = Steps()
  for (from, to) in drawn {
    if not steps.has(from) and final_place(steps, to) != from { steps[from] = to }
  }

  steps
}

// `chosen` has the settings that are mine although they are just as the defaults have them.
data Model { defaults: List<Item>, file: List<Item>, chosen: List<Place> = [] }

type Verdict = follows_default | stays_mine | conflict

// The file's lines that end up at this place. Those from other sections come last.
fn Model.lines_for(self, steps: Steps, place: Place) -> List<Item> {
  @file
    .filter(item => final_place(steps, item.place) == place)
    .sorted_by(item => item.place.header != place.header)
    .map(item => Item { ..item, place })
}

fn Model.verdict(self, steps: Steps, now: [Item], place: Place) -> Verdict {
  sources = Place.all.filter(source => final_place(steps, source) == place)
  is_mine = sources.any(source => {
    @chosen.has(source) or values_at(@file, source) != values_at(@defaults, source)
  })

  present = sources.filter(source => not values_at(@file, source).is_empty())
  if not is_mine { return :follows_default }
  if present.is_empty() { return :stays_mine }

  known =
    sources.filter(source => @chosen.has(source) or not values_at(@defaults, source).is_empty())
  is_renamed_by_hand = known.size == 1 and present == [place]
  if Set.of(known + present).size > 1 and not is_renamed_by_hand { return :conflict }

  was = sources.flat_map(source => values_at(@defaults, source))
  agrees = values_at(now, place) == was or values_at(now, place) == values_at(@file, present[0])
  if agrees { :stays_mine } else { :conflict }
}

fn Model.upgraded(self, steps: Steps, now: [Item], answers: [Answer?]) -> Model {
  var next = Model { defaults: now, file: [] }
  for place in Place.all {
    is_kept = match @verdict(steps, now, place) {
      :follows_default => false
      :stays_mine => true
      :conflict => answers[Int(place)] == :keep_local
    }

    next.file += if is_kept {
      @lines_for(steps, place)
    } else {
      now.filter(item => item.place == place)
    }

    if is_kept and values_at(next.file, place) == values_at(now, place) { next.chosen.push(place) }
  }

  next
}

fn unsettled(plan: Plan) -> List<Text> {
  :blocked(listed) = plan else return []
  listed
    .filter(question => question.is_unsettled())
    .map(question => question.setting.name.label().utf8_lossy())
    .sorted()
}

fn labels(places: [Place]) -> List<Text> { places.map(place => "{place.label}").sorted() }

// Edits the list of conflicts, as the administrator would.
fn answered(plan: Plan, answers: [Answer?]) -> Answers {
  :blocked(listed) = plan else return Answers()
  var list = conflicts.write(listed)
  for place in Place.all {
    answer = answers[Int(place)] else continue
    if not unsettled(plan).has("{place.label}") { continue }
    word = if answer == :keep_local { "keep" } else { "take" }
    list = with_answer(list, word, place.label)
  }

  conflicts.read_answers(list)
}

fn follow(start: [Item], versions: [Version]) {
  var model = Model { defaults: start, file: start }
  var previous = Previous { defaults: ini.parse(written(start, "old").0) }
  for version in versions {
    model.file = changed(model.file, version.mine)
      .sorted_by(item => (item.place != :top_a, version.order[Int(item.place)]))
    (text, comments) = written(model.file, "mine")
    steps = valid_steps(version.renames)
    now = changed(model.defaults, version.theirs)
      .map(item => Item { ..item, place: final_place(steps, item.place) })
    defaults = ini.parse(written(now, "new").0)
    list = steps.map((from, to) => "{from.label} -> {to.label}\n").join("")
    release = Release { defaults, renames: renames.parse(list, defaults.settings()) }

    clashes = Place.all.filter(place => model.verdict(steps, now, place) == :conflict)
    asked = upgrade.plan(previous, release, ini.parse(text), Answers())
    expect unsettled(asked) == labels(clashes)

    open = clashes.filter(place => version.answers[Int(place)] is none)
    plan = upgrade.plan(previous, release, ini.parse(text), answered(asked, version.answers))
    expect unsettled(plan) == labels(open)
    expect (plan is :ready(_)) == open.is_empty()
    :ready(merged) = plan else continue

    model = model.upgraded(steps, now, version.answers)
    before =
      replace(edit previous, Previous { defaults, remembered_edits: merged.remembered_edits })
    for place in Place.all {
      expect values_in(merged.bytes, place.label) == values_at(model.file, place)
    }

    for comment in comments { expect merged.bytes.contains(comment) }

    if ini.parse(text).first_repeated_header() is none {
      answers = answered(asked, version.answers)
      :ready(fresh) = upgrade.plan(before, release, ini.parse(text), answers, :refreshed)
        else panic("the refresh was blocked")
      expect ini.parse(fresh.bytes).settings() == ini.parse(merged.bytes).settings()
      expect fresh.changes == merged.changes and fresh.remembered_edits == merged.remembered_edits
      for comment in comments { expect fresh.bytes.contains(comment) }
    }

    // A rerun, as after a crash, finds nothing to do and forgets nothing.
    :ready(again) = upgrade.plan(previous, release, ini.parse(merged.bytes), Answers())
      else panic("the rerun was blocked")
    expect again.bytes == merged.bytes and again.changes.is_empty()
    expect Set.of(again.remembered_edits) == Set.of(merged.remembered_edits)
  }
}

// Each input has many runs, since few of them get as far as folding a remembered deletion.
test "a run of versions matches the model" (runs: [(List<Item>, Versions); 32]) {
  for (start, versions) in runs { follow(start, versions) }
}
