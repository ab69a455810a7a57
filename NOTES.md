# Notes

## Rules that must always hold
1. A message number is never reused for different wording or argument types, even after releases that left it out.
2. Each entry is decoded with the release that wrote it, and never with another. That's the release that the latest firmware record named. `--running` only tells which release wrote last, so it's only used for a dump with no firmware record at all. Rule 9 is for damage that hides such a record.
3. An entry from an unknown release appears as raw bytes, and the entries after it are still read.
4. Adding a release never changes how an earlier release's entries read.
5. The dictionary remembers exactly what each release defined, and stores an unchanged entry once.
6. An add that's refused or interrupted leaves the dictionary as it was, and two adds at once are both kept.
7. The values that are shown are the values that were logged.
8. Every release has the tables that its messages use, in one version each.
9. No state or flag name is shown unmarked after an entry that its release couldn't have written, until the next firmware record. If `--running` is relied on for a dump, and any of it is shown as bytes, none of its names is unmarked.
10. Every byte of a dump belongs to exactly one line, and an `unused` line never hides a byte of another value. Every byte of a leftover can be recovered from its line.
11. `sample` never replaces a file unless it's asked to.
12. Given the same `--running` or none, `summary` counts just the entries that `expand` shows, each exactly once, with its own release and text, so the counts add up at every level.
13. An outline's ranges cover every value in its group, and both ends were logged.
14. The order in which dumps are given changes only a summary's last lines.
15. The output always says when `--running` was relied on, and never when it wasn't.
16. Existing dictionaries open and keep their releases, and a later release can keep any of their messages.

## Other rules
- The names of states and flags are neither wording nor types, and may differ by release. A blank's width, sign, style and the name of its table can never change.
- The layout in README.md is the controller's, and it has no checksum.
- Only liftlog writes dictionaries, so one with a valid checksum is trusted, apart from rule 8. Redirecting output onto a dictionary is the user's own mistake, and no command guards against it.
- An add can't be taken back, so a release can't be changed or removed once it's added. Adding it again succeeds and does nothing if its definitions are the same, and is refused if they aren't. Either way, its file is checked like a new one, so a flag in hex or a comment in a row is refused.
- If `add` can't print its summary, it exits with 2, though the releases have been saved.
- Releases are ordered by when they were added, and not by their names. "A to B" in a listing means that order.
- The name of a release or a table is one word, and is compared exactly. A release's name can't have any of Unicode's spaces either, such as a no-break space.
- Wording is compared exactly too, apart from the space around it and inside its blanks. Mending a typo takes a new number.
- A `#` that stands alone is a comment even at the start of the wording or the name, or inside a blank. A message may keep one if any release had that number with the same template, even if it was dropped since.
- A release may drop a message, and a later one may bring it back unchanged.
- Every state or bit in a table has to fit in each blank that uses the table. Templates can't have control characters other than tabs, or marks that change the direction of text, even in a comment.
- Entries before a dump's first firmware record are raw bytes, even with `--running`, since an earlier release wrote them and none is guessed.
- For `--running`, any record numbered 0 is a change of firmware, even if its name is empty or the running release's, and so is a `leftover` that starts with that number. Unused flash isn't one, and the rest of a leftover isn't searched for one.
- `--running` is relied on even if all of a dump's entries turn out raw, since it gives them their reasons.
- Where a dump stops holding whole records, as at a cut at its end or at ten bytes of `ff` that another byte follows, the rest is shown as one `leftover` line of bytes. A shorter run of `ff` in the middle is read as part of the next record's number.
- Unused flash only begins where a record would. If erased flash begins inside a record's number or size, it's all part of the `leftover`. A run in a leftover is counted from the leftover's start, even if the record before ends in the same byte.
- Zero bytes in the middle of a dump aren't padding. Each pair of them between records is a change to a firmware with an empty name.
- A varint in a dump may be padded to ten bytes. One that is longer, or has over 64 bits, starts the leftover.
- A release's name in a dump is shown as bytes unless it's one printable word. An unknown firmware makes `expand` exit with 1 if its name is shown as bytes, or if it wrote an entry.
- A damaged dictionary is refused by every command, and one that breaks rule 8 is refused as a format that this version can't read. `add` never overwrites a file that isn't a dictionary.
- Without `--replace`, `sample` also refuses an empty file, and one that arrives while it's at work. It creates the file that a link to nothing names. `--out /dev/stdout` and its like count as devices, even if they've been redirected to a file.
- Without `--out`, `sample` doesn't write to a terminal. A release with no messages writes only its firmware record.
- In a summary, entries that read alike are one text, even if their values differ, as when two states have one name. An outline's ranges still cover all of their values.
- An outline shows a brace in the wording once, as `expand` does. It has no mark of doubt, since it shows no state or flag.
- A dump that's named twice is counted twice. Its name is printed byte for byte, whatever it holds.
- When `summary` exits with 1, it prints `expand`'s message on standard error, once, with the totals for all of the dumps.
