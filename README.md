# liftlog

An elevator controller logs only a message number and packed argument values. liftlog keeps every
firmware release's message templates in one binary dictionary, and uses it to expand those fault
dumps into readable lines.

Build it with `stet build -o tmp/liftlog`, and put tmp/liftlog on your PATH. Then, in this folder:

    liftlog add tmp/lift.dict examples/2.4.0.txt examples/2.5.0.txt
    liftlog list tmp/lift.dict
    liftlog sample tmp/lift.dict --out tmp/fault.dump
    liftlog expand tmp/lift.dict tmp/fault.dump

The last of those prints each record after its offset in hex:

    000000  firmware 2.4.0
    000007    101  Door open at floor 21
    00000b    102  Safety chain open: pit switch + car gate
    00000e    103  Stopped 3276.7 mm off level
    000012    104  Brake released
    000014  firmware 2.5.0
    00001b    101  Door opening at floor 20
    00001f    102  Safety chain open: <none>
    000022    103  Stopped 2.2 mm off level
    000026    205  Drive fault 0xe3fa after 4294967295 starts

| Command | What it does |
|-|-|
| `add DICTIONARY TEMPLATES...` | Adds all of the releases or none, and creates the dictionary if it's missing. It refuses a number that any release gave to other wording or argument types. |
| `list DICTIONARY` | Prints each entry once, with the releases in which it applied. |
| `sample DICTIONARY` | Makes up a dump with every message of every release. `--release NAME`, which can be repeated, chooses the releases and their order, `--entries N` writes N random entries for each, and `--seed N` varies them. It goes to `--out FILE`, or to a pipe. If FILE is an ordinary file that exists, or a link to one, it's refused unless you add `--replace`. The dictionary itself is always refused. |
| `expand DICTIONARY DUMP` | Prints a dump, which is `-` for standard input. An entry that can't be decoded is shown as in `101  raw [03 ff] (unknown release)`, and the rest are still read. `--running NAME` reads a log that has wrapped. |
| `summary DICTIONARY DUMP...` | Counts the dumps' entries together, by firmware and by message. One dump may be `-`. `--top N` lists each message's N commonest texts, in place of 3. `--running NAME` goes for each of the dumps. |

The exit code is 1 if templates were refused or some of a dump was shown as raw bytes, and 2 for a
wrong argument or a file that can't be used. Standard error counts what was shown as bytes, and
leaves out any count that's zero:

    liftlog: 1 entry, 2 firmware names and 1 leftover could only be shown as raw bytes

## Summaries

`summary` shows which faults recur, and whether they began with an update. It reads each dump on its
own, as `expand` does, and exits with 1 if `expand` would for any of them. If a file can't be used,
it prints no summary.

    firmware 2.5.0: 9 entries
      7 x 101  Door {door} at floor 2..10
          3 x Door nudging at floor 7
          2 x Door closing at floor 7
          1 x Door open at floor 2
          1 more
      2 x 103  Stopped 2.2 mm off level

    car1.dump: 9 entries

Each firmware that a dump names has a section. Known releases come first, in the dictionary's order,
and each is followed by a section for its entries in doubt, if it has any. Unknown ones come next,
by their names' bytes, and last come any entries from before a dump's first firmware record.

In a section, a message's decoded entries are one group, and its raw entries are another. The largest
comes first, then the lower number, then decoded before raw. If a group's entries don't all read
alike, it starts with an outline, in which a blank shows its lowest and highest values or its table's
name. A raw group's outline is its reason. The commonest texts follow, with ties in the order of
their bytes, and `1 more` counts the entries that remain.

Each dump then has a line, in the order given. It may end with `, 3 leftover bytes at 00003b`, or
with `, the last record may be cut short`.

## Logs that have wrapped

A full log drops its oldest records, and the firmware record goes first. Its entries are then raw, as
`(no release recorded yet)`. Read the release off the controller's display, and give it to `expand`
or `summary`:

    liftlog expand lift.dict car1.dump --running 2.5.0

    000000  firmware 2.5.0 (from --running)
    000000    101  Door nudging at floor 7
    000004    103  Stopped 2.2 mm off level

The entries are then read with that release. A summary counts them in its sections, and the
dump's line says `car1.dump: 2 entries, read as 2.5.0`. A release that isn't in the dictionary is
refused, even if no dump needs it.

The option is only used, and only mentioned, for a dump that has entries and no firmware record. If
there's one further on, even one that's cut short, the entries before it stay raw. They're from
before that change, so the running release can't be taken to have written them.

Damage can hide such a record. So if the option is used for a dump that has a raw entry or a leftover
anywhere, the release is in doubt from that dump's first entry. Each entry that shows a state or
flags is marked, and a summary counts the whole dump in the section for entries in doubt. Unused
flash casts no doubt, even if the record before it may be cut short. Damage that leaves only
plausible entries can't be noticed, and they're all read as NAME's, unmarked.

## Templates

Each release has a UTF-8 file with all of its definitions, and not just the changes.

    # A comment has a line to itself. Indenting is optional.
    release 2.4.0

    states door
      0 closed
      1 opening

    flags chain
      0 pit switch
      1 governor

    message 101 Door {u8 states door} at floor {i8}
    message 102 Safety chain open: {u8 flags chain}

A row of `states` names a value, and a row of `flags` names a bit's position. Numbers are decimal,
or hex after `0x`, and messages start at 1. But a bit's position has to be decimal, so that a mask
such as `0x04` is refused. A mask in decimal can't be noticed if it fits: `4` means bit 4.

A blank starts with its type, which is `u8`, `u16`, `u32`, `i8`, `i16` or `i32`. For a brace in the
wording, write `{{` or `}}`.

| Blank | Shows |
|-|-|
| `{i8}` | `-1` |
| `{u16 hex}` | `0x002a` (unsigned types only) |
| `{i16 decimals 2}` | `-0.05` for -5 |
| `{u8 states door}` | `opening`, or `<state 7>` if it has no name |
| `{u8 flags chain}` | `pit switch + <bit 5>`, or `<none>` (unsigned types only) |

A message's template can never change. The rows of a table can, and each release keeps its own.

So that a comment can't become wording, a `#` that stands alone is refused in a message or a row's
name. That's one with a space or a tab before it, and a space, a tab or the line's end after it.
`Relay #2` and `Relay #{u8}` are fine, and so a comment like `#ask Jo` can't be noticed. A message
that the dictionary already has, with that number and wording, is accepted with its `#`.

A file with flags in hex, or a comment in a row, is refused even if its release is already in the
dictionary. A build that adds every file each time can leave that file out, since the dictionary
keeps the release. For flags, it can also write the same numbers in decimal. Taking a comment off a
row doesn't help, since the release would then differ from the one that was added.

## The layout of a dump

A dump is a series of records, with no header. A varint is unsigned LEB128, so it's one byte up to 127.

| Field | Holds |
|-|-|
| varint | The message's number, or 0 for a change of firmware |
| varint | The size of the payload in bytes |
| payload | The arguments in the order of their blanks, little-endian and unpadded. For a change of firmware, the release's name in UTF-8 |

So `00 05 32 2e 34 2e 30 65 02 01 ff` is firmware 2.4.0, and then "Door opening at floor -1". A
controller should start each dump with a firmware record.

Dumps have no checksum, so damage can hide a firmware record, and the entries after it are then read
with the release before. So an entry that's raw as "not a message of this release" or "wrong size
for this message" puts the release in doubt, until the next firmware record. In doubt, each entry
that has a `states` or `flags` blank is marked. The others read alike in every release.

    00000b      1  raw [32 2e 35 2e 30] (not a message of this release)
    000012    101  Door closing at floor 2 (release in doubt)

Damage that leaves only plausible entries still goes unnoticed.

A dump may end in unused flash. Where a record would start, and the remaining bytes are all `00` or
all `ff`, they get one last line, which isn't raw and doesn't make `expand` fail:

    00000b  unused 65,525 bytes of ff

If the byte before them has their value too, the line ends with `(the record before may be cut
short)`. Power can fail halfway through an entry, and "floor -1" may then be erased flash.

Where a dump stops holding whole records, the rest is one `leftover`. In it, each whole run of more
than 16 bytes of `00`, or of `ff`, is shown by its size. Raw entries and firmware names show every
byte.

    00000b  leftover [65 (65,524 bytes of ff)] (not a whole record)

## What's proved, and what's only tested

These rules are proved for all inputs. Each group ends with where its proof stops.

Two limits apply to both `expand` and `summary`. The proofs start from a loaded dictionary and a
dump's bytes, so reading the right files and choosing the exit code are only tested. And they're
about the records that those bytes spell. In a damaged dump, those may not be the ones that the
controller wrote, and any records inside a `leftover` aren't seen.

**Expanding a dump.** `expand` prints exactly these lines, unless its output can't be written.
src/expansion.stet and src/lines_spec.stet specify them in full.
- Each record has one line, with its true offset, whatever the dictionary lacks. A padded varint has
  its value, and one that's too large never wraps around.
- Every byte belongs to exactly one line. A line is `unused` exactly when the bytes from there on are
  all `00` or all `ff`, and it has their true count and value.
- An entry gets the template, the state names and the flag names of the release that the latest
  firmware record named, or that `--running` did, as below. If there's no such release or template,
  or the size is wrong, all of its bytes are shown, with the true reason.
- After an entry whose number or size doesn't fit its release, and until the next firmware record,
  each entry that shows a state or flags is marked as in doubt. No other line gets that mark,
  except with `--running`, as below.
- A leftover has just its long runs of `00` or `ff` shortened, and every byte of it can be recovered
  from its line.
- A printed number reads back as the value that was logged, in plain, hex or decimal form.
- A record and its argument values read back as they were written.
- `expand` succeeds exactly when no entry, leftover or unknown firmware's name had to be shown as
  bytes. Otherwise it has the true count of each of those three.
- Turning a record into a line never crashes.

The size and range of each type are only tested. So are the words for each raw reason, printing the
three counts on standard error, and that a hex blank is unsigned.

**Summarizing dumps.**
- Each entry of a dump is counted exactly once, with the text that `expand` gives it. It's counted
  under its own release and number, and apart from the others if it's in doubt.
- A group's counts add up to its entries. A dump's count of entries is right, and so are its counts of
  the entries, firmware names and leftovers that `expand` could only show as bytes.
- A group's ranges cover all of its values, and both ends of each were logged. An outline shows a
  range in its blank's style.
- The commonest texts have their true counts and are in order, and none is passed over.
- The order in which a group's entries arrive changes neither its counts nor its ranges.

The counting is proved, but putting the printed summary together is only tested. That includes which
sections appear, their headings and totals, the order of sections and groups, the count before
`more`, the last lines, and the totals on standard error. So it's also only tested that the dumps'
order changes nothing but the last lines. The proof doesn't rule out a crash.

**`--running`.** All of the above holds with the option too, for any release in the dictionary.
- It's used exactly when a dump has an entry and no firmware record is found in it. One that's cut
  short is found too, unless what remains of it looks like unused flash.
- If whole records are followed by a change of firmware, the option alters neither the lines nor the
  counts. The same exception applies.
- `expand` starts with one more line, which names the release, exactly when the option changes how
  some entry reads. Otherwise its lines are the same as without it.
- If it's used for a dump that shows any bytes, all of that dump's entries are in doubt, and no state
  or flag name is unmarked. If the dump shows none, no entry is in doubt.

Damage can hide a firmware record, and so can an entry before it that was cut short. If that leaves
only plausible entries, those that an earlier release wrote can get the wrong names, unmarked.

`summary` is proved to note the release for the same dumps as `expand`, but printing `read as` is
only tested. So are refusing an unknown name, passing the named release to both commands, and that
the option adds no empty section.

**Adding a release.**
- No two releases in a dictionary give one number different wording or argument types. A new release
  is refused exactly when it would. The refusal has just those numbers, and changes nothing.
- A release whose name is already there is accepted exactly when all of its messages and tables are
  the same. Either way, nothing changes.
- After a new release is added, looking up its messages and tables gives just what it defined, and
  looking up an earlier release's gives what it did before.
- Every release has the tables that its messages use, and only one version of each. No template or
  version of a table is stored twice under one number or name.
- A templates file that's accepted has no message 0, its states and bits fit their blanks, and its
  release's name is one printable word.
- A dictionary's bytes load as the dictionary that was saved.

The proof is about adding one release to a dictionary in memory, once its file has been accepted.
It's only tested that a good templates file is accepted, that all it says is kept, and that `add`
saves all of its releases or none. So is refusing a flag in hex or a comment at the end of a line,
and that a message which already has such a comment can be kept.

**Changing files.**
- `list`, `expand` and `summary` change no file.
- `add` reads all of its templates first, saves at most once, and reports success only after that.
- `sample` checks that `--out` isn't the dictionary before it writes over anything. Without
  `--replace`, it only writes to what's there if that's no ordinary file, or is a stream such as
  /dev/stdout.

It's only tested, on a simulated machine, that a dictionary survives a crash, a power loss or two
adds at once, and that a file which arrives during a sample is kept. Telling a stream from a link to
a file is only tested too.

**Also only tested:** listings, what a sample holds, error messages, noticing a damaged dictionary,
and loading ones that earlier versions saved. `add`, `list`, `expand` and `summary` are compared
with a plain model on generated histories. The largest test has 50 releases of 5,000 messages, a dump
of a million entries, and runs of four million `00` or `ff` bytes. It also summarizes a million
entries that all differ, and a thousand small dumps, and reads a wrapped log of a million entries.

**Checked at run time:** each dictionary that's loaded, for its checksum and for the rule about
tables above. That its states and bits fit their blanks isn't checked again, so `sample` can panic
on a dictionary that another program wrote with a valid checksum.
