# Reviews

## 2027-01-07, of commit 028127e
Two bugs were found, both narrow. Below, ` / ` separates the lines of a file `f` or its defaults, and
each case begins with `upconf init f v1`.

### Tried, on the built program
- About 32,000 generated upgrades and refreshes, with renames, answers, quotes, CR LF and byte order
  marks, followed by an undo, a redo and a repeat. None panicked, and each undo and redo was exact.
- A kill, a disk error and a full disk at the file calls of an upgrade and an undo, and then an edit or
  the draft's removal. The file and its defaults stayed in step. Power cuts weren't tried.
- A file that's replaced or edited during a run, 60 runs at once, a record that's cut short, the program
  piped into itself, chains of links, odd names, modes, owners and extended attributes.
- 14 shapes of large input, such as 100,000 repeats, sections, folds or renames. None took over 1.3 s.

### Bugs
1. **After a crash, an edit can be replaced with no warning.**
   - Input: v1 and f are `a = 1 / b = 1`, v2 is `a = 2 / b = 2`, and v3 is `a = 3 / b = 2`.
     ```sh
     strace -f -o /dev/null -einject=renameat2:signal=KILL upconf upgrade f v2  # f is unchanged
     rm .f.upconf-draft
     sed -i 's/a = 1/a = 2/' f
     upconf upgrade f v3
     ```
   - Right: `conflict in a` and exit 1, as when the draft is left there. I changed that value, so
     SPEC.md and rule 1 of NOTES.md protect it. NOTES.md accepts that old values count as edits after
     such a crash, but says that this "never replaces an edit".
   - Seen: `updated a` and exit 0, and f is `a = 3 / b = 1`.
2. **An upgrade or an undo drops the set-group-ID, set-user-ID and sticky bits.**
   - Input: v1 and f are `a = 1`, and v2 is `a = 2`. Run `chmod 2664 f` and `upconf upgrade f v2`, and
     then `chmod 2664 f` and `upconf undo f`, all as root.
   - Right: the mode is still 2664 after each. README.md says that the file keeps its mode, and the
     ticket that it keeps its permissions. `chmod -R g+s` on a shared folder gives files such a mode.
   - Seen: 664 after each, with exit 0 and no warning. Likewise 4755 becomes 755, and 1644 becomes 644.

### For the owner to decide
Each of these was seen. They follow from limits that README.md or NOTES.md names, or from cases that
they leave open, and could hurt a user. The worst come first.
1. **A refresh can add the package's command to mine,** since ` ; b` counts as a comment. With v1 and v2
   both `cmd = backup ; rm -r old`, my `cmd = true` is refreshed to `cmd = true ; rm -r old`. If I had
   only cut off the `; rm -r old`, it returns. The report is empty. In a plain upgrade, `cmd = a ; mine`
   becomes `cmd = a2 ; mine` with no conflict, and a default that goes from `a ; b` to `a ; c` never
   arrives.
2. **Repeating a refresh can use up the undo,** though README.md says to run it again after a kill. v1 is
   `[web] / port = 80 / old = 1`, f has `# ask Ann` above `old`, and v2 is `[web] / port = 8080` and a
   blank line. A second `upgrade f v2 --refresh` prints nothing, but adds a blank line, so it's the last
   upgrade. `undo` then prints `undone`, and leaves port 8080 and v2's defaults, with nothing more to
   undo. About 1 in 100 generated refreshes changed on a repeat. A few moved a line past the package's
   comments, where NOTES.md only speaks of blank lines.
3. **Defaults that are cut short are merged,** unless they're empty. With v1 and f
   `port = 80 / user = web / max = 1000`, a v2 that stops at `user = w` sets that and removes `max`.
   The report names both, and an undo is possible.
4. **An indented list is split up.** v1 and f are `deps = / ␣foo>=1 / dev = / ␣pytest>=1`, and v2 adds
   `␣bar>=2` below `foo`. It's written below `pytest`, so Python would read it as part of `dev`.
5. **A setting can land in the wrong block, or the wrong order.** If I've added a second `[Route]`, the
   package's new `Metric=5` goes in mine. A refresh turns my `deny = all / allow = x` back into the
   package's `allow = x / deny = all`, with an empty report.
6. **An undo can exit with 2 and still be done.** If the disk fills or fails after the swap, it prints only
   `the disk is full` or the like, and a rerun exits with 2 and `nothing to undo`. The file and defaults
   have gone back, but neither run says so. NOTES.md names only a crash and a lost `undone`.
7. **One added comment blocks an undo,** and so does any attempt to mend the broken service by hand.
   The message doesn't say which lines to take out. This is the first open question in NOTES.md.
8. **An older copy of the record passes its checksum.** After an upgrade from `a = 1` to `a = 2`, I set
   `a = 1`. If a tool then restores the earlier record, the next default replaces my value unasked.
9. **A change in the last instant is lost silently:** a `chmod 600` on any disk, which leaves the file at
   644, or an edit on a disk that can't swap. NOTES.md accepts both.
