# Notes

## Rules that must always hold
1. A message number is never reused for different wording or argument types, even after releases that left it out.
2. Each entry is decoded with the release that wrote it, and never with another. That's the one that the latest firmware record named, and rule 4 is for damage that hides such a record. `--running` only tells which release wrote last, so it's only used for a dump with no firmware record at all. The output says so exactly when it's used.
3. An entry from an unknown release appears as raw bytes, and the entries after it are still read.
4. No state or flag name is shown unmarked after an entry that its release couldn't have written, until the next firmware record. If `--running` is used for a dump, and any of it is shown as bytes, none of its names is unmarked.
5. The values that are shown are the values that were logged, though README.md warns of damage that can't be noticed. Every byte belongs to exactly one line, an `unused` line never hides a byte of another value, and every byte of a leftover can be recovered from its line.
6. The dictionary remembers exactly what each release defined, so adding a release never changes how an earlier one's entries read. It stores an unchanged entry once.
7. Every release has the tables that its messages use, in one version each.
8. An add that's refused or interrupted leaves the dictionary as it was, and two adds at once are both kept.
9. Dictionaries that earlier versions saved open and keep their releases, and a later release can keep any of their messages.
10. `sample` never replaces a file unless it's asked to.
11. Given the same `--running` or none, `summary` counts just the entries that `expand` shows, each exactly once, with its own release and text. So the counts add up at every level, and the dumps' order changes only the last lines.
12. An outline's ranges cover every value in its group, and both ends were logged.

## Other rules

### Templates
- The name of a release or a table is one word, and is compared exactly. A release's name can't have any of Unicode's spaces either, such as a no-break space.
- Wording is compared exactly too, apart from the space around it and inside its blanks, so mending a typo takes a new number. A blank's width, sign, style and table's name are all part of its type.
- A release may drop a message, and a later one may bring it back unchanged. That goes for one that has a comment, too.
- A `#` that stands alone is a comment even at the start of the wording or the name, or inside a blank.
- Templates can't have control characters other than tabs, or marks that change the direction of text, even in a comment. A form feed at either end of a line counts as space.

### Dictionaries
- "A to B" in a listing goes by the order in which releases were added.
- If `add` can't print its summary, it exits with 2, though the releases have been saved.
- Every command refuses a file that's damaged or isn't a dictionary, so `add` never overwrites one. A dictionary that breaks rule 7 is refused as a format that this version can't read.
- Redirecting output onto a dictionary is the user's own mistake, and no command guards against it.

### Dumps
- The layout in README.md is the controller's, so liftlog can't change it.
- A varint may be padded to ten bytes. One that's longer, or has over 64 bits, starts the leftover. So do ten bytes of `ff` that another byte follows, while a shorter run is read as part of the next record's number.
- If erased flash begins inside a record's number or size, it's all part of the leftover. A run in a leftover is counted from the leftover's start, even if the record before ends in the same byte.
- A firmware's name is shown as bytes unless it's one printable word, so each `00 00` between records is a change to `firmware []`. An unknown firmware only makes `expand` exit with 1 if its name is shown as bytes, or if it wrote an entry.
- For `--running`, any record numbered 0 is a change of firmware, even if it names the running release, and so is a leftover that starts with that number. Unused flash isn't one, and the rest of a leftover isn't searched for one.
- `--running` is used even if all of a dump's entries turn out raw, since it gives them their reasons.

### Summaries
- Entries that read alike are one text, even if their values differ, as when two states have one name.
- An outline shows a brace in the wording once, as `expand` does. It has no mark of doubt, since it shows no state or flag.
- A dump that's named twice is counted twice. Its name is printed byte for byte, whatever it holds.
- When `summary` exits with 1, it prints `expand`'s message on standard error, once, with the totals for all of the dumps.

### Samples
- Without `--replace`, `sample` also refuses an empty file, and one that arrives while it's at work. It creates the file that a link to nothing names. `--out /dev/stdout` and its like count as devices, even if they've been redirected to a file.
- Without `--out`, `sample` doesn't write to a terminal.
- A release with no messages writes only its firmware record.
