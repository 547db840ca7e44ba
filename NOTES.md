# Notes

## Open questions about the spec
- **Which format?** The spec names none. This reads INI-style files, and refuses a line that it
  doesn't understand, since a guess could damage a setting.
- **Is it a conflict when the administrator and the package both change a value?** Here it is, and so
  is a changed value whose setting the package drops. A deletion never is: it just stands.
- **Is a changed value still the administrator's once the default has caught up with it?** Here it
  is, so the next change of that default is a conflict, until they answer `take`. In the same way a
  deleted setting stays deleted if the package drops it and later brings it back.

## Rules that must always hold
1. A value that I changed or added is never replaced or dropped unless I say so.
2. A setting that I deleted stays deleted.
3. A setting that I never touched takes the new default, even under a new name.
4. While any conflict is unsettled, my file stays exactly as it was.
5. None of my comments is lost.
6. My file and the remembered defaults advance together. After a kill or a power cut both are old or
   both are new, even if I edit the file before the next upgrade.
