# Reviews

## 2027-01-07, of fcc7582

**No bug found.** The gaps below are for the owner to decide.

### What was tried, on the built program
- `expand` and `summary` agreed, in output and exit code, with a separate model on 4,500 generated
  dumps over 500 dictionaries. Those had every type and style, ties, padded varints, cuts, flipped
  bits and unused flash, with `--running` and without.
- Templates: a byte-order mark, CRLF, Latin-1, joiners, braces, numbers at their limits, an empty
  file, a file cut short, the same release twice, and a listing piped back into `add`.
- Files: soft, hard, dangling and looping links, pipes, descriptors, odd names, a full output, a
  dictionary cut short, and one kind of file given as another. Of 60 adds at once, all were kept.
  Each of 100 adds under a timed kill left the old dictionary or the new one.
- Size: 200,000 messages, a million unknown firmwares, and five million wrapped entries in 200 MB of
  flash each took under 2 s. The slowest was 2,000 releases that each change all of 50 tables, which
  took 9 s to add and then about 2 s to load.

### Gaps that could hurt a user
README.md or NOTES.md names each of these. The inputs are in hex, for a dictionary of the two example
releases. In them, `65 02 03 07` is "Door closing at floor 7" in 2.4.0, and "nudging" in 2.5.0.

1. **With `--running`, damage to an update's record gives earlier entries the wrong names, unmarked.**
   In each of these, 2.4.0 wrote the first entry, and the lift was then updated. With
   `--running 2.5.0`, that entry reads "Door nudging at floor 7". Without the option, it's raw.
   - The record has one bit flipped: `65 02 03 07  01 05 32 2e 35 2e 30  65 02 03 02`. The mark of
     doubt goes on the last entry, which is right, and not on the first, which is wrong.
   - The record is whole, but follows an entry that lost its last byte:
     `65 02 03 07  67 02 16  00 05 32 2e 35 2e 30  65 02 03 02`. It's also missed after ten `ff`.
   - Only the record's first byte was written, and nothing but zeros follows: `65 02 03 07  00`.
     The bytes can't show this, and the exit code is 0.

   The first two exit with 1, but `summary` counts the entry in 2.5.0's ordinary section, so an old
   fault seems to have begun with the update. Should a raw entry or a leftover cast doubt on the
   entries before it, when `--running` is relied on? The ticket's car2 case says no.
2. **A cut or a gap in the middle of a dump loses the sound entries after it.** In
   `00 05 32 2e 34 2e 30  67 02  00 05 32 2e 35 2e 30  65 02 03 02`, an entry lost its payload.
   `expand` shows "Stopped 128.0 mm off level", unmarked, though that value was never logged. The
   rest is a leftover, which `summary` doesn't count. Both exit with 1. Does a controller go on
   logging after an entry that a power failure cut short?
3. **A cut just after an entry's number still buries the log.** A 64 KiB image that ends in `65` and
   then `ff` gets one leftover line of nearly 200,000 characters. Should that run be shortened too?
4. **A wrapped dump with a firmware record further on can't have its earlier entries decoded,** even
   if the technician knows which release wrote them. One stray `00 00` between entries does the
   same, and nothing says why `--running` was ignored. If a restart logs a firmware record, which is
   NOTES.md's open question, this will be common. Should there be a way to name the earlier release?

The owner has already accepted these two, and they still happen:
- One flipped bit turns the name 2.5.0 into 2.4.0. The entries after it get the wrong state names,
  unmarked, and the exit code is 0.
- A templates file that was cut short is added for good. Without the last four bytes of
  examples/2.5.0.txt, message 205 ends in "sta", and every later release must keep that or renumber.

### Small things
- The message on standard error calls a leftover an entry. It says "1 entry could only be shown as
  raw bytes" when every entry was decoded.
- A form feed at either end of a templates line is taken for space, and isn't refused as a control
  character. It doesn't reach the wording.
