# Notes

## Rules that must always hold
1. A value that I changed or added is never replaced or dropped unless I say so, even if another tool
   has changed what's remembered.
2. A setting that I deleted stays deleted.
3. A setting that I never touched takes the new default, even under a new name.
4. While any conflict is unsettled, or if a run is refused, my file and its remembered defaults stay
   exactly as they were.
5. None of my comments is lost. In a refresh, mine are those that neither the remembered nor the new
   defaults have. Otherwise they're all that my file has.
6. My file and the remembered defaults advance together, and go back together. After a kill or a power
   cut both are old or both are new, even if I edit the file before the next upgrade.
7. A refresh gives the same values and remembered edits as a plain upgrade.
8. A file that equals its remembered defaults, with no remembered edits, is refreshed to the new
   defaults byte for byte, unless it's refused for repeating a header.
9. A preview shows exactly what the upgrade would write, and changes neither my file, its remembered
   defaults nor my answers.
10. An upgrade followed at once by its undo leaves my file byte for byte as it was, with the same
    remembered defaults and remembered edits. Running that upgrade again, with the same answers, gives
    the same file and report as the first time.
11. An upgrade or an undo that succeeds keeps my file's owner, group, mode and ACL.
12. Repeating an upgrade at once changes nothing, and one undo still takes it back.

README.md explains the terms, and gives the limits on these that are accepted: an edit or a chmod in the
last instant (rules 1 and 11), a change to the record that no checksum shows (rule 1), and a crash whose
draft was removed or changed (rules 1, 3 and 6).

## Other rules that a user would notice
- Names and values are compared byte for byte, so case and quotes matter. Spacing, comments and the
  order of different settings don't. A setting that's commented out is deleted.
- A name that's repeated in a section is one setting, with a list of values in which order matters.
- In `color = #fff` and `separator = ;` the mark is a value. In `name = # why` the value is empty,
  but `name = ## why` is all value.
- In a name or a rename, any mark that follows a space outside quotes begins a comment. So
  `Track #1 = x` is refused, and `a -> b #why` renames `a` to `b`.
- After a letter or a digit, a quote mark opens a quote only if the next one closes it, which a `'`
  does unless a letter or a digit follows it. So `-p'a # b'; ls` is a value, and `it's # don't`,
  `19" # why` and `-p'a # b'x` have comments. But `it's # the users' choice` is all value.
  Anywhere else a quote that's never closed takes the rest of the line, as `"C:\dir\" # why` does.
- A value that ends in a backslash is refused, since it may go on to the next line. One that's already
  in the remembered defaults is read as it stands.
- Without `--refresh`, a new setting goes at the end of its section, with the comments above it in the
  defaults. A missing section is added at the end of the file, even if the administrator had removed it.
- When a repeated setting takes a new list, each comment stays on its line, and not with its value.
- A setting that's renamed into another section takes the comments directly above it along.
- In a refresh:
  - The comments that open my file are an unbroken run of my own, with only blank lines above. They still
    open it if a package comment comes between them and a setting. A blank line below them isn't kept.
  - A comment directly above a header is under the previous header, but is in neither section. Nor is one
    that a renamed setting takes along. So those don't keep a section that the package dropped.
  - My comment doesn't end its section if only lines that go are below it. So it goes above the next
    landmark, which may be the next header. If the package dropped its section, that header still
    stays, and may have nothing under it.
  - An extra stays in its section when a rename separates it from the previous landmark. If the landmark
    moved to an earlier section, the one before it is used. If it moved to a later one, or the extra
    itself moved, the extra goes at its section's end.
  - My lines end as the first line of the new defaults does.
  - A trailing comment that the value would swallow, mine or the package's, goes on the line above.
  - A blank line that's already there counts as the one before a section that the defaults lack, or as
    one above the lines that end a section. No blank line is added for a section that opens the file.
  - A section that only a rename names comes after my own.
  - The rules read my file as it stands, so after an edit or with other defaults, a refresh can move a
    line that an earlier one left at the start of the file or the end of a section. So can the first
    repeat of a refresh that was made before the record said which upgrades were refreshes.
  - It's a repeat if it has the same defaults and nothing to report, whichever renames it's given.
  - A repeated header in my file is refused before any conflict is listed.
- In a fold, a deleted setting counts as one of those that are folded, even after the package has dropped
  it. Changing an old name to its final one by hand is no fold. If the file has only an old name, and the
  remembered defaults have the new one, that's an added setting that's folded into a deleted one, so it's a
  conflict. Restoring an older copy can cause it.
- An undo is refused if any byte differs from what the upgrade left, unless the file is just as it was
  before. That goes for an upgrade that changed only what's remembered too.
- An undo removes the list of conflicts if it's byte for byte the one that the undone upgrade found, as
  a crash can leave it. Any other stays, with its answers, such as a later, blocked upgrade's.
- An undo keeps the permissions and owner that the file has now, and not those from before the upgrade.
- A file that isn't tracked has nothing to undo. Nor has one whose undo went through before a crash.
- What an upgrade prints has names but no values, since values may be secrets. A preview prints the
  file's own bytes, even control characters.
- If a finished upgrade's report can't be printed, the run exits with 2, and the upgrade stands. A
  blocked one still exits with 1, unless a closed pipe ends it by SIGPIPE. An undo that can't print `undone`
  also exits with 2, and stands.
- `init` refuses a file whose name has over 237 bytes, since the names beside it are longer. For a link,
  that's the name that it leads to.
- A missing file is an error, and is never created. So is naming the file as its own defaults.
- `init` can be repeated with the same defaults, but never replaces them.
- An old record gets its checksum, and today's form, from a repeated `init`, an upgrade that goes
  through, or the recovery from a crash. Versions from before the checksum or before `undo` then take it
  for damaged, as they do any record that this version has saved.
- When a killed run's changes count as my edits, a setting that it would have renamed counts under both
  names. So following that rename again is a fold, and a conflict.
- Copying a crash's draft over the file is an edit. Moving it there finishes the upgrade.
- If a crash left the file untouched, its draft is dropped, along with any change that was made to it.
- A crash is recovered from before new defaults are refused as empty, since that decides which defaults
  are remembered.
- An upgrade or an undo is refused while a program has the file open for writing, where Linux can tell.
- After an upgrade or an undo, other hard links to the file keep its old contents.
- A state folder is refused unless it belongs to root, the user or the file's owner. If it's open to
  others, any run makes it private again, so a group can't share one.
