# Reviews

## 2027-01-07, of commit 028127e
Two bugs were found, both narrow. Below, ` / ` separates the lines of a file `f` or its defaults, and
each case begins with `upconf init f v1`.

### Tried, on the built program
- About 32,000 generated upgrades and refreshes, with renames, answers, quotes, CR LF and byte order
  marks, followed by an undo, a redo and a repeat. None panicked, and each undo and redo was exact.
- A kill, a disk error and a full disk at the file calls of an upgrade and an undo, and then an edit or
  the draft's removal. The file and its defaults stayed in step. Power cuts weren't tried.
- A file that's replaced or edited during a run, 60 runs at once, a record that's cut short, the program
  piped into itself, chains of links, odd names, modes, owners and extended attributes.
- 14 shapes of large input, such as 100,000 repeats, sections, folds or renames. None took over 1.3 s.

### Bugs
1. **After a crash, an edit can be replaced with no warning.**
   - Input: v1 and f are `a = 1 / b = 1`, v2 is `a = 2 / b = 2`, and v3 is `a = 3 / b = 2`.
     ```sh
     strace -f -o /dev/null -einject=renameat2:signal=KILL upconf upgrade f v2  # f is unchanged
     rm .f.upconf-draft
     sed -i 's/a = 1/a = 2/' f
     upconf upgrade f v3
     ```
   - Right: `conflict in a` and exit 1, as when the draft is left there. I changed that value, so
     SPEC.md and rule 1 of NOTES.md protect it. NOTES.md accepts that old values count as edits after
     such a crash, but says that this "never replaces an edit".
   - Seen: `updated a` and exit 0, and f is `a = 3 / b = 1`.
2. **An upgrade or an undo drops the set-group-ID, set-user-ID and sticky bits.**
   - Input: v1 and f are `a = 1`, and v2 is `a = 2`. Run `chmod 2664 f` and `upconf upgrade f v2`, and
     then `chmod 2664 f` and `upconf undo f`, all as root.
   - Right: the mode is still 2664 after each. README.md says that the file keeps its mode, and the
     ticket that it keeps its permissions. `chmod -R g+s` on a shared folder gives files such a mode.
   - Seen: 664 after each, with exit 0 and no warning. Likewise 4755 becomes 755, and 1644 becomes 644.

### For the owner to decide
Each of these was seen. They follow from limits that README.md or NOTES.md names, or from cases that
they leave open, and could hurt a user. The worst come first.
1. **A refresh can add the package's command to mine,** since ` ; b` counts as a comment. With v1 and v2
   both `cmd = backup ; rm -r old`, my `cmd = true` is refreshed to `cmd = true ; rm -r old`. If I had
   only cut off the `; rm -r old`, it returns. The report is empty. In a plain upgrade, `cmd = a ; mine`
   becomes `cmd = a2 ; mine` with no conflict, and a default that goes from `a ; b` to `a ; c` never
   arrives.
2. **Repeating a refresh can use up the undo,** though README.md says to run it again after a kill. v1 is
   `[web] / port = 80 / old = 1`, f has `# ask Ann` above `old`, and v2 is `[web] / port = 8080` and a
   blank line. A second `upgrade f v2 --refresh` prints nothing, but adds a blank line, so it's the last
   upgrade. `undo` then prints `undone`, and leaves port 8080 and v2's defaults, with nothing more to
   undo. About 1 in 100 generated refreshes changed on a repeat. A few moved a line past the package's
   comments, where NOTES.md only speaks of blank lines.
3. **Defaults that are cut short are merged,** unless they're empty. With v1 and f
   `port = 80 / user = web / max = 1000`, a v2 that stops at `user = w` sets that and removes `max`.
   The report names both, and an undo is possible.
4. **An indented list is split up.** v1 and f are `deps = / ␣foo>=1 / dev = / ␣pytest>=1`, and v2 adds
   `␣bar>=2` below `foo`. It's written below `pytest`, so Python would read it as part of `dev`.
5. **A setting can land in the wrong block, or the wrong order.** If I've added a second `[Route]`, the
   package's new `Metric=5` goes in mine. A refresh turns my `deny = all / allow = x` back into the
   package's `allow = x / deny = all`, with an empty report.
6. **An undo can exit with 2 and still be done.** If the disk fills or fails after the swap, it prints only
   `the disk is full` or the like, and a rerun exits with 2 and `nothing to undo`. The file and defaults
   have gone back, but neither run says so. NOTES.md names only a crash and a lost `undone`.
7. **One added comment blocks an undo,** and so does any attempt to mend the broken service by hand.
   The message doesn't say which lines to take out. This is the first open question in NOTES.md.
8. **An older copy of the record passes its checksum.** After an upgrade from `a = 1` to `a = 2`, I set
   `a = 1`. If a tool then restores the earlier record, the next default replaces my value unasked.
9. **A change in the last instant is lost silently:** a `chmod 600` on any disk, which leaves the file at
   644, or an edit on a disk that can't swap. NOTES.md accepts both.

## 2027-01-07, of commit 601544a
A second look, at what the first review left out. Three more bugs were found, all narrow. The code hasn't
changed, so the first review's findings stand. Cases are written as above.

### Tried, on the built program
- 1,080 kills of an upgrade or an undo, with and without a disk that can swap. Each was followed by
  nothing, a `touch`, an edit, a copy of the folder, or a changed or removed draft, and some by a second
  kill in the recovery. Some were kills of the builds from before the checksum and before `undo`.
  Only bug 3 came of it.
- Refused calls for the owner, mode, ACL and attributes, root without `CAP_CHOWN`, and an immutable file.
- About 39,000 generated upgrades in runs of versions, with control bytes, stray CRs and broken UTF-8 in
  names, values and comments. None panicked, every answer counted, and each preview and undo was exact.
- 136 real settings files, 100,000 conflicts or remembered edits (under 1 s), and a value of 150 MB (7 s).
- Repeated and misspelled options, closed outputs, names that aren't UTF-8, and `..` through links.
- Not tried: power cuts, a user other than root, and a real NFS disk, for which strace stood in.

### Bugs
1. **A run that may not set the owner or group goes ahead, and locks the service out of its file.**
   - Input: v1 and f are `a = 1`, and v2 is `a = 2`. Root lacks `CAP_CHOWN`, as in a hardened container
     or service.
     ```sh
     chown 0:1234 f; chmod 640 f
     setpriv --bounding-set=-chown upconf upgrade f v2
     ```
   - Right: f is still `0:1234` and 640, or else the run exits with 2 and changes nothing. README.md says
     that the file keeps its mode, owner and ACL, and the ticket says so of an undo.
   - Seen: `updated a` and exit 0, and f is `0:0` and 600. Standard error has `A saved file has fewer
     permissions or fewer attributes than it had before. (said once)`, which names no file or owner. An
     undo with full rights doesn't bring them back. The same happens to a file of `1234:1234`, and in an
     undo. A disk error or a full disk at `fchown` or `fsetxattr` also exits with 0, and drops the ACL.
2. **A second `--renames` silently cancels the first, so a deleted setting returns.**
   - Input: v1 is `a = 1 / b = 1`, f is `b = 1`, v2 is `x = 1 / y = 1`, r1 is `a -> x`, and r2 is
     `b -> y`. Run `upconf upgrade f v2 --renames r1 --renames r2`, as one might after skipping a version.
   - Right: f is `y = 1`, as with both lines in one list, or else the command is refused. SPEC.md says
     that any declared renames are followed, and that a deleted setting stays deleted.
   - Seen: `added x` and exit 0, and f is `y = 1 / x = 1`. The first list needn't even exist. If `a` is a
     setting that I added, it's left under its old name, and the report doesn't mention it.
3. **After a crash, the defaults can move on without the file, though the file was never edited.**
   - Input: v1 and f are `a = 1`, and v2 is `a = 2`. The disk can't swap, and the kill comes just before
     the draft's rename.
     ```sh
     strace -f -o /dev/null -einject=renameat2:error=EINVAL -einject=renameat:signal=KILL:when=3 \
       upconf upgrade f v2
     rm .f.upconf-draft; chmod 640 f  # or touch f
     upconf upgrade f v2
     ```
   - Right: `updated a`, as on a disk that can swap. Rule 6 of NOTES.md has both old or both new, and its
     limit is only for a file that "was edited too". This one has the same bytes as before.
   - Seen: no output and exit 0. f is still `a = 1`, but v2 is remembered, so that now passes for my edit.
   - On any disk, a kill before the swap, a changed draft and a `chmod` of f end the same way, after one
     message that wrongly says that the new file went live. An undo has both faults too.

### For the owner to decide
Each of these was seen, and the worst come first.
1. **An undo can take back an older upgrade than I mean.** If the upgrade to v3 was blocked, or changed
   nothing, rolling the package back to v2 and running `undo` restores v1's values. It prints just
   `undone`. The ticket asks for this, but a rollback script can't tell which upgrade it will get.
2. **An empty list of renames is accepted,** though empty defaults aren't. With `--renames <(false)`, or a
   misspelled old name, a deleted setting returns under its new name, and is reported as `added`.
3. **The first review's bug 1 doesn't need the draft's removal,** if my edit gives just what the killed
   upgrade would have written. With v1 `a = 1` and v2 `a = 2`, I set `a = 2` after a kill before the swap,
   and v3's `a = 3` replaces it unasked. That may be meant, for someone who copies the draft over the file.
4. **The package's setting can override mine under another spelling.** I've added `max-conn = 500`, and v2
   adds `max_conn = 20`. It goes below mine with no conflict, and wins in a program that reads both alike.
5. **A stale package comment outlasts a refresh.** An untouched `t = 30  # seconds` is upgraded to
   `t = 30000  # seconds`, where v2 has `# ms`. A refresh after that keeps `# seconds` as mine.
6. **A new setting can push down a file's first line.** If `#!/usr/bin/x` is directly above the first
   header, a plain upgrade puts a new setting that has no section above it.
7. **An upgrade with nothing to change discards my answers.** I answer v2's conflicts, something runs
   `upgrade f v1` again, and v2 then asks them all again.
8. **A file whose lines end in a lone CR is read as one line.** If it begins with a comment, a plain
   upgrade exits with 0 and merges nothing, and a refresh writes my whole file and then the package's.
