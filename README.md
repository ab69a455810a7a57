# liftlog

An elevator controller saves space by logging only a message number and packed argument values.
liftlog turns those fault dumps into lines that a technician can read. It keeps the message
templates of every firmware release in one binary dictionary, and reads each entry with the release
that wrote it.

## Getting started

Run these commands in this folder. They build liftlog, add the two example releases to a new
dictionary, make up a dump, and expand it. Each line of the dump starts with its offset in hex.

```console
$ stet build -o tmp/liftlog
$ export PATH="$PWD/tmp:$PATH"
$ liftlog add tmp/lift.dict examples/2.4.0.txt examples/2.5.0.txt
added 2.4.0: 4 messages, 4 new
added 2.5.0: 4 messages, 1 new
$ liftlog sample tmp/lift.dict > tmp/fault.dump
$ liftlog expand tmp/lift.dict tmp/fault.dump
000000  firmware 2.4.0
000007    101  Door open at floor 21
00000b    102  Safety chain open: pit switch + car gate
00000e    103  Stopped 3276.7 mm off level
000012    104  Brake released
000014  firmware 2.5.0
00001b    101  Door opening at floor 20
00001f    102  Safety chain open: <none>
000022    103  Stopped 2.2 mm off level
000026    205  Drive fault 0xe3fa after 4294967295 starts
```

## Commands

| Command | What it does |
|-|-|
| `add DICTIONARY TEMPLATES...` | Adds all of the releases or none, and creates the dictionary if it's missing. It refuses a number that any release gave to other wording or argument types. |
| `list DICTIONARY` | Prints each entry once, with the releases in which it applied. |
| `sample DICTIONARY` | Makes up a dump with every message of every release. `--release NAME`, which can be repeated, chooses the releases and their order, `--entries N` writes N random entries for each, and `--seed N` varies them. It goes to `--out FILE`, or to a pipe. If FILE is an ordinary file that exists, or a link to one, it's refused unless you add `--replace`. The dictionary itself is always refused. |
| `expand DICTIONARY DUMP` | Prints a dump, which is `-` for standard input. An entry that can't be decoded is shown as in `101  raw [03 ff] (unknown release)`, and the rest are still read. `--running NAME` reads a log that has wrapped. |
| `summary DICTIONARY DUMP...` | Counts the dumps' entries together, by firmware and by message. One dump may be `-`. `--top N` lists each message's N commonest texts, in place of 3. `--running NAME` goes for each of the dumps. |

The exit code is 1 if templates were refused or some of a dump was shown as raw bytes, and 2 for a
wrong argument or a file that can't be used. Standard error counts what was shown as bytes, and
leaves out any count that's zero:

    liftlog: 1 entry, 2 firmware names and 1 leftover could only be shown as raw bytes

## What to watch out for

A release can't be changed or removed once it's added, so take care with `add`:
- **Name the files in the order of their releases.** With `add DICTIONARY *.txt`, the shell puts
  2.10.0 before 2.9.0. Listings and summaries then have them in that order for good, so a fault that
  began with an update can look like one that it cured.
- **Check that each templates file is whole.** One that was cut short may be added, and that's for
  good too. Later releases have to keep a message's cut wording, or give it a new number.

A dump has no checksum and no dates, so its bytes can mislead:
- **Dumps that overlap are counted twice.** If a lift is read on Monday and again on Tuesday, a
  summary of both shows a fault that happened once as `2 x`.
- **Don't join dumps into one file.** A wrapped dump that's joined onto another is read with that
  one's release, unmarked, even with `--running`. Give `summary` the separate files.
- **An entry that's cut short in the middle of a dump can show a value that was never logged.** It
  takes its missing bytes from the next record, and it isn't marked.
- **A little damage can turn `--running` off.** A stray `00 00` between entries reads as a change of
  firmware, and so can the zeros before one bad bit in unused flash. The entries then stay raw, and
  no option recovers them.

## Summaries

`summary` shows which faults recur, and whether they began with an update. It reads each dump on its
own, as `expand` does, and exits with 1 if `expand` would for any of them. If a file can't be used,
it prints no summary.

```console
$ liftlog sample tmp/lift.dict --release 2.5.0 --entries 9 > tmp/car.dump
$ liftlog summary tmp/lift.dict tmp/car.dump --top 2
firmware 2.5.0: 9 entries
  4 x 205  Drive fault 0x1498..0xeeca after 0..26 starts
      1 x Drive fault 0x1498 after 1 starts
      1 x Drive fault 0x6d8e after 26 starts
      2 more
  3 x 102  Safety chain open: {chain}
      1 x Safety chain open: <none>
      1 x Safety chain open: governor + car gate
      1 more
  1 x 101  Door open at floor 23
  1 x 103  Stopped 2.1 mm off level

tmp/car.dump: 9 entries
```

Each firmware that a dump names has a section. Known releases come first, in the dictionary's order,
and each is followed by a section for its entries in doubt, if it has any. Unknown ones come next,
by their names' bytes, and last come any entries from before a dump's first firmware record.

In a section, a message's decoded entries are one group, and its raw entries are another. The
largest comes first, then the lower number, then decoded before raw. If a group's entries don't all
read alike, it starts with an outline, in which a blank shows its lowest and highest values or its
table's name. A raw group's outline is its reason. The commonest texts follow, with ties in the
order of their bytes, and `1 more` counts the entries that remain.

Each dump then has a line, in the order given. It may end with `, 3 leftover bytes at 00003b`, or
with `, the last record may be cut short`.

## Logs that have wrapped

A full log drops its oldest records, and the firmware record goes first. Its entries are then raw,
as `(no release recorded yet)`. Read the release off the controller's display, and give it to
`expand` or `summary`. Here `tail` makes such a log, by dropping a sample's firmware record:

```console
$ liftlog sample tmp/lift.dict --release 2.5.0 | tail -c +8 > tmp/wrapped.dump
$ liftlog expand tmp/lift.dict tmp/wrapped.dump --running 2.5.0
000000  firmware 2.5.0 (from --running)
000000    101  Door nudging at floor 21
000004    102  Safety chain open: pit switch + car gate
000007    103  Stopped 3276.7 mm off level
00000b    205  Drive fault 0x6195 after 22 starts
```

The entries are then read with that release. A summary counts them in its sections, and ends the
dump's line with `4 entries, read as 2.5.0`. A release that isn't in the dictionary is refused, even
if no dump needs it.

The option is only used, and only mentioned, for a dump that has entries and no firmware record. If
there's one further on, even one that's cut short, the entries before it stay raw. They're from
before that change, so the running release can't be taken to have written them.

Damage can hide such a record. So if the option is used for a dump that has a raw entry or a
leftover anywhere, the release is in doubt from that dump's first entry. Each entry that shows a
state or flags is marked, and a summary counts the whole dump in the section for entries in doubt.
Unused flash casts no doubt, even if the record before it may be cut short. Damage that leaves only
plausible entries can't be noticed. They're all read as the running release's, so those that an
earlier one wrote can get the wrong names, unmarked.

## Templates

Each release has a UTF-8 file with all of its definitions, and not just the changes.

    # A comment has a line to itself. Indenting is optional.
    release 2.4.0

    states door
      0 closed
      1 opening

    flags chain
      0 pit switch
      1 governor

    message 101 Door {u8 states door} at floor {i8}
    message 102 Safety chain open: {u8 flags chain}

A row of `states` names a value, and a row of `flags` names a bit's position. Numbers are decimal,
or hex after `0x`, and messages start at 1. But a bit's position has to be decimal, so that a mask
such as `0x04` is refused. A mask in decimal can't be noticed if it fits: `4` means bit 4.

A blank starts with its type, which is `u8`, `u16`, `u32`, `i8`, `i16` or `i32`. For a brace in the
wording, write `{{` or `}}`.

| Blank | Shows |
|-|-|
| `{i8}` | `-1` |
| `{u16 hex}` | `0x002a` (unsigned types only) |
| `{i16 decimals 2}` | `-0.05` for -5 |
| `{u8 states door}` | `opening`, or `<state 7>` if it has no name |
| `{u8 flags chain}` | `pit switch + <bit 5>`, or `<none>` (unsigned types only) |

A message's template can never change. The rows of a table can, and each release keeps its own.
Every row has to fit in each blank that uses its table. Adding a release again does nothing if its
definitions are the same, and is refused if they aren't.

So that a comment can't become wording, a `#` that stands alone is refused in a message or a row's
name. That's one with a space or a tab before it, and a space, a tab or the line's end after it.
`Relay #2` and `Relay #{u8}` are fine, and so a comment like `#ask Jo` can't be noticed. A message
that the dictionary already has, with that number and wording, is accepted with its `#`.

A file with flags in hex, or a comment in a row, is refused even if its release is already in the
dictionary. A build that adds every file each time can leave that file out, since the dictionary
keeps the release. For flags, it can also write the same numbers in decimal. Taking a comment off a
row doesn't help, since the release would then differ from the one that was added.

## The layout of a dump

A dump is a series of records, with no header. A varint is unsigned LEB128, so it's one byte up to
127.

| Field | Holds |
|-|-|
| varint | The message's number, or 0 for a change of firmware |
| varint | The size of the payload in bytes |
| payload | The arguments in the order of their blanks, little-endian and unpadded. For a change of firmware, the release's name in UTF-8 |

So `00 05 32 2e 34 2e 30 65 02 01 ff` is firmware 2.4.0, and then "Door opening at floor -1". A
controller should start each dump with a firmware record.

Dumps have no checksum, so damage can hide a firmware record, and the entries after it are then read
with the release before. So an entry that's raw as "not a message of this release" or "wrong size
for this message" puts the release in doubt, until the next firmware record. In doubt, each entry
that has a `states` or `flags` blank is marked. The others read alike in every release.

    00000b      1  raw [32 2e 35 2e 30] (not a message of this release)
    000012    101  Door closing at floor 2 (release in doubt)

Damage that leaves only plausible entries still goes unnoticed.

A dump may end in unused flash. Where a record would start, and the remaining bytes are all `00` or
all `ff`, they get one last line, which isn't raw and doesn't make `expand` fail:

    00000b  unused 65,525 bytes of ff

If the byte before them has their value too, the line ends with `(the record before may be cut
short)`. Power can fail halfway through an entry, and "floor -1" may then be erased flash.

Where a dump stops holding whole records, the rest is one `leftover`. In it, each whole run of more
than 16 bytes of `00`, or of `ff`, is shown by its size. Raw entries and firmware names show every
byte.

    00000b  leftover [65 (65,524 bytes of ff)] (not a whole record)

## What's proved, and what's only tested

Proofs cover how a dump is decoded, worded and counted, how a release is added, and which commands
may change files. Reading good templates, laying out summaries and listings, exit codes, error
messages and surviving a crash are only tested. The lists below say exactly where the line falls.

### Proved for all inputs

The proofs about dumps start from a loaded dictionary and a dump's bytes, and are about the records
that those bytes spell. In a damaged dump, those may not be the ones that the controller wrote, and
any records inside a `leftover` aren't seen.

**`expand`** prints just the lines that src/lines_spec.stet specifies, unless it can't write them.
- Each record has one line with its true offset, whatever the dictionary lacks, and every byte
  belongs to exactly one line. Turning a record into a line never crashes.
- An entry gets the template and names of the release that the latest firmware record named, or that
  `--running` did. If there's no such release or template, or the size is wrong, all of its bytes
  are shown, with the true reason.
- Records and their values read back as they were written, and so does a printed number. A padded
  varint has its value, and one that's too large never wraps around.
- After an entry whose number or size doesn't fit its release, and until the next firmware record,
  each entry that shows a state or flags is marked as in doubt. Only `--running` marks any others.
- A line is `unused` exactly when the rest is all `00` or all `ff`, and has the true count and
  value. A leftover has just its long runs shortened, and every byte can be recovered from its line.
- It succeeds exactly when no entry, firmware name or leftover is shown as bytes, and otherwise has
  the true count of each.

**`summary`** counts each entry exactly once, with the text that `expand` gives it, under its own
release and number, and apart from the others if it's in doubt.
- A group's counts add up to its entries. A dump's count of entries is right, and so are its three
  counts of what's shown as bytes.
- A group's ranges cover all of its values, both ends were logged, and each is shown in its blank's
  style. Neither its counts nor its ranges depend on the order of its entries.
- The commonest texts have their true counts and are in order, and none is passed over.

**`--running`** keeps all of that true, and both commands use it for the same dumps.
- It's used exactly when a dump has an entry and no firmware record is found. One that follows whole
  records is always found, even if it's cut short, unless what remains looks like unused flash. The
  option then alters neither the lines nor the counts.
- `expand` names the release in one more line exactly when that changes how some entry reads.
  Otherwise its lines are the same as without the option.
- If it's used for a dump that shows any bytes, every entry is in doubt, and no state or flag name
  is unmarked. If the dump shows none, no entry is in doubt.

**Adding one release** to a dictionary in memory leaves the earlier ones as they were, and looking
the new one up gives just what it defined.
- No two releases give one number different wording or types. A new release is refused exactly when
  it would, and the refusal has just those numbers and changes nothing.
- A name that's already there is accepted exactly when its definitions match, and changes nothing.
- Every release has the tables that its messages use, in one version each. No template or version of
  a table is stored twice under one number or name.
- An accepted file has no message 0, its states and bits fit their blanks, and its release's name is
  one printable word.
- A dictionary's bytes load as the dictionary that was saved.

**Files** are never changed by `list`, `expand` or `summary`.
- `add` reads all of its templates first, saves at most once, and reports success only after that.
- `sample` checks that `--out` isn't the dictionary before it writes over anything. Without
  `--replace`, it only writes to what's there if that's a stream or no ordinary file.

### Only tested

| Part | What's only tested |
|-|-|
| Every command | That it reads the right files and chooses the right exit code, and all that it prints on standard error, including the counts and their totals. |
| `expand` | The size and range of each type, the words for each raw reason, and that a hex blank is unsigned. |
| `summary` | That it doesn't crash, and how it's put together: which sections appear, their headings and totals, the order of sections and groups, the count before `more`, and the last lines. So too that the dumps' order changes only the last lines. |
| `--running` | That an unknown name is refused, that both commands get the named release, that `read as` is printed, and that no empty section is added. |
| `add` | That a good file is accepted, that all it says is kept, and that all releases are saved or none. That a flag in hex or a comment at a line's end is refused, unless the message already has that comment. |
| `list`, `sample` | What a listing or a sample holds, that a file which arrives during a sample is kept, and telling a stream from a link to a file. |
| Dictionaries | That damage is noticed, that those of earlier versions load, and that one survives a crash, a power loss or two adds at once on a simulated machine. |

`add`, `list`, `expand` and `summary` are also compared with a plain model on generated histories.
The largest tests have 50 releases of 5,000 messages, dumps of a million entries (wrapped, and all
different, too), a thousand small dumps, and runs of four million `00` or `ff` bytes.

### Checked at run time

Each dictionary that's loaded is checked for its checksum, and for the rule about tables above. That
its states and bits fit their blanks isn't checked again, so `sample` can panic on a dictionary that
another program wrote with a valid checksum.

## Working on liftlog

`stet prove --thorough` checks the proofs, and `stet test --thorough --scripts` runs the tests.
NOTES.md has the rules that a change must keep.

src/main.stet is the command, and the other modules in src/ are its logic. A module whose name ends
in `_spec` only states what the output has to be, and src/proofs/ holds lemmas. A module's tests are
beside it, those of whole commands are in src/end_to_end/, and the scripts in test/ run the built
program.
