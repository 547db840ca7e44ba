# Notes

## Open questions about the spec
- **Which format?** The spec names none. This reads INI-style files, and refuses a line that it
  doesn't understand, since a guess could damage a setting.
- **Should files that only look like this format be refused?** They aren't, and can be merged wrongly
  with no warning. Refusing them would also refuse some fair files.
  - An indented line such as `bar>=2` is a setting, and doesn't continue the value above it.
- **Should a crash be guessed at, if its draft was removed or changed and the file was edited too?**
  Nothing is left to tell by. Here the upgrade is taken as finished, which never replaces an edit. If
  it wasn't finished, the old values count as edits, against rule 6. It could stop and ask instead.
- **Should a disk that can't swap files, such as NFS, be refused?** Here it's used, though an edit
  that's saved in the last instant is then lost with no warning, against rule 1.
- **Should a chmod in the last instant be carried over?** Here it's lost with no warning, if it comes
  between the last check and the swap. It could be copied from the displaced file, or reported.
- **Is it a conflict when the administrator and the package both change a value?** Here it is, and so
  is a changed value whose setting the package drops. A deletion never is: it just stands.
- **Is a changed value still the administrator's once the default has caught up with it?** Here it
  is, so the next change of that default is a conflict, until they answer `take`. In the same way a
  deleted setting stays deleted if the package drops it and later brings it back.
- **The file has only an old name, and the remembered defaults have the new one. Is that one setting?**
  Here it's an added setting that's folded into a deleted one, so it's a conflict. Otherwise a rename
  could bring a deleted setting back. Restoring an older copy of the file can cause it too.

## Rules that must always hold
1. A value that I changed or added is never replaced or dropped unless I say so, even if another tool
   has changed what's remembered.
2. A setting that I deleted stays deleted.
3. A setting that I never touched takes the new default, even under a new name.
4. While any conflict is unsettled, my file stays exactly as it was.
5. None of my comments is lost.
6. My file and the remembered defaults advance together. After a kill or a power cut both are old or
   both are new, even if I edit the file before the next upgrade.
7. A refused run leaves my file and its remembered defaults as they were.

## Other rules that a user would notice
- Names and values are compared byte for byte, so case and quotes matter. Spacing, comments and the
  order of different settings don't. A setting that's commented out is deleted.
- A name that's repeated in a section is one setting, with a list of values in which order matters.
- In `color = #fff` and `separator = ;` the mark is a value. In `name = # why` the value is empty,
  but `name = ## why` is all value.
- In a name or a rename, any mark that follows a space outside quotes begins a comment. So
  `Track #1 = x` is refused, and `a -> b #why` renames `a` to `b`.
- After a letter or a digit, a quote mark opens a quote only if the next one closes it, which a `'`
  does unless a letter or a digit follows it. So `-p'a # b'; ls` is a value, and `it's # don't`,
  `19" # why` and `-p'a # b'x` have comments. But `it's # the users' choice` is all value.
  Anywhere else a quote that's never closed takes the rest of the line, as `"C:\dir\" # why` does.
- A value that ends in a backslash is refused, since it may go on to the next line. One that's already
  in the remembered defaults is read as it stands.
- A new setting goes at the end of its section, with the comments above it in the defaults. A missing
  section is added at the end of the file, even if the administrator had removed it.
- Comments and headers in the live file are never updated or removed, even if their setting is.
- When a repeated setting takes a new list, each comment stays on its line, and not with its value.
- A setting that's renamed into another section takes the comments directly above it along.
- If renames fold several settings into one, and any of them was edited, that's a conflict unless all
  were deleted. `keep` keeps every line, under the new name. A deleted setting counts as one of them,
  even after the package has dropped it. Changing an old name to its final one by hand is no fold.
- An answer counts only while the three values that it was given for stay the same.
- What an upgrade prints has names but no values, since values may be secrets.
- If a finished upgrade's report can't be printed, the run exits with 2, and the upgrade stands. A
  blocked one still exits with 1, unless a closed pipe ends it by SIGPIPE.
- A file's name can have up to 237 bytes, since the names beside it are longer.
- A missing file is an error, and is never created. So is naming the file as its own defaults.
- `init` can be repeated with the same defaults, but never replaces them. To start over, remove
  `.FILE.upconf`.
- An old record gets its checksum from a repeated `init`, an upgrade that goes through, or the
  recovery from a crash. Versions from before the checksum then take it for damaged.
- Restoring an older copy of the file doesn't restore its defaults, so its differences count as edits.
- If a crash left the file untouched, its draft is dropped, along with any change that was made to it.
- An upgrade is refused while a program has the file open for writing, where Linux can tell.
- Runs on the same file wait for each other. Other hard links to the file keep its old contents.
- A state folder is refused unless it belongs to root, the user or the file's owner. If it's open to
  others, any run makes it private again, so a group can't share one.
