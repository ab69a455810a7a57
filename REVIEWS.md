# Reviews

## 2027-01-07, of fcc7582

**No bug found.** The gaps below are for the owner to decide.

### What was tried, on the built program
- `expand` and `summary` agreed, in output and exit code, with a separate model on 4,500 generated
  dumps over 500 dictionaries. Those had every type and style, ties, padded varints, cuts, flipped
  bits and unused flash, with `--running` and without.
- Templates: a byte-order mark, CRLF, Latin-1, joiners, braces, numbers at their limits, an empty
  file, a file cut short, the same release twice, and a listing piped back into `add`.
- Files: soft, hard, dangling and looping links, pipes, descriptors, odd names, a full output, a
  dictionary cut short, and one kind of file given as another. Of 60 adds at once, all were kept.
  Each of 100 adds under a timed kill left the old dictionary or the new one.
- Size: 200,000 messages, a million unknown firmwares, and five million wrapped entries in 200 MB of
  flash each took under 2 s. The slowest was 2,000 releases that each change all of 50 tables, which
  took 9 s to add and then about 2 s to load.

### Gaps that could hurt a user
README.md or NOTES.md names each of these. The inputs are in hex, for a dictionary of the two example
releases. In them, `65 02 03 07` is "Door closing at floor 7" in 2.4.0, and "nudging" in 2.5.0.

1. **With `--running`, damage to an update's record gives earlier entries the wrong names, unmarked.**
   In each of these, 2.4.0 wrote the first entry, and the lift was then updated. With
   `--running 2.5.0`, that entry reads "Door nudging at floor 7". Without the option, it's raw.
   - The record has one bit flipped: `65 02 03 07  01 05 32 2e 35 2e 30  65 02 03 02`. The mark of
     doubt goes on the last entry, which is right, and not on the first, which is wrong.
   - The record is whole, but follows an entry that lost its last byte:
     `65 02 03 07  67 02 16  00 05 32 2e 35 2e 30  65 02 03 02`. It's also missed after ten `ff`.
   - Only the record's first byte was written, and nothing but zeros follows: `65 02 03 07  00`.
     The bytes can't show this, and the exit code is 0.

   The first two exit with 1, but `summary` counts the entry in 2.5.0's ordinary section, so an old
   fault seems to have begun with the update. Should a raw entry or a leftover cast doubt on the
   entries before it, when `--running` is relied on? The ticket's car2 case says no.
2. **A cut or a gap in the middle of a dump loses the sound entries after it.** In
   `00 05 32 2e 34 2e 30  67 02  00 05 32 2e 35 2e 30  65 02 03 02`, an entry lost its payload.
   `expand` shows "Stopped 128.0 mm off level", unmarked, though that value was never logged. The
   rest is a leftover, which `summary` doesn't count. Both exit with 1. Does a controller go on
   logging after an entry that a power failure cut short?
3. **A cut just after an entry's number still buries the log.** A 64 KiB image that ends in `65` and
   then `ff` gets one leftover line of nearly 200,000 characters. Should that run be shortened too?
4. **A wrapped dump with a firmware record further on can't have its earlier entries decoded,** even
   if the technician knows which release wrote them. One stray `00 00` between entries does the
   same, and nothing says why `--running` was ignored. If a restart logs a firmware record, which is
   NOTES.md's open question, this will be common. Should there be a way to name the earlier release?

The owner has already accepted these two, and they still happen:
- One flipped bit turns the name 2.5.0 into 2.4.0. The entries after it get the wrong state names,
  unmarked, and the exit code is 0.
- A templates file that was cut short is added for good. Without the last four bytes of
  examples/2.5.0.txt, message 205 ends in "sta", and every later release must keep that or renumber.

### Small things
- The message on standard error calls a leftover an entry. It says "1 entry could only be shown as
  raw bytes" when every entry was decoded.
- A form feed at either end of a templates line is taken for space, and isn't refused as a control
  character. It doesn't reach the wording.

## 2027-01-07, of 5e3bdb9

**No bug found.** This second review looked where the first didn't: at the templates' grammar, `add`,
`list`, `sample`, the arguments, and how the process is run. The gaps below are for the owner.

### What was tried, on the built program
- `add` and `list` agreed, in output and exit code, with a separate model on 12,000 adds over 1,500
  histories. Those had several files to an add, repeats, reused numbers and one-character slips. About
  3,000 samples of them had just the releases, messages and sizes asked for, and expanded in full.
- `sample --out` by about 30 routes, such as descriptors, /proc, chains of links and `.` or `..` in a
  path. None replaced a file without `--replace`, and none replaced the dictionary with it.
- Odd, repeated and extreme options, closed and non-blocking streams, slow readers and writers,
  signals, limits on file size and open files, and file names of 255 bytes or not in UTF-8. An add
  keeps the dictionary's mode, owner and attributes, and extends one in the first format.
- Size: 100,000 tables, 300,000 blanks in one message, 20,000 messages that share a table of 65,536
  states, 2,000 releases that alternate between two products, and a 5 GiB image. None took over 9 s.
- Not tried: denied permissions, since this session also ran as root.

### Gaps that could hurt a user
README.md or NOTES.md gives the rule behind each. Dumps are in hex. Gaps 3 and 5 use a dictionary of
the two example releases.

1. **Flags that are written as masks are accepted, and then name the wrong fault.** With the rows
   `0x01 pit switch`, `0x02 governor` and `0x04 car gate`, as a C header would have them, a logged
   `02` reads "Safety chain open: pit switch", and `04` reads "governor". Nothing is marked, and the
   exit code is 0. A mask is only refused if it's too large for a position, as `0x08` is in a `u8`.
   The release can't be corrected once it's added. Should a bit's position be refused in hex?
2. **A comment at the end of a line becomes wording, for good.** `message 300 Overspeed  # ask Jo` is
   accepted, and technicians see the comment. The next release is refused for reusing 300 if it
   removes the comment. Should `add` warn of a `#` after a space, or have a way to try a file first?
3. **One bad bit in unused flash of zeros turns `--running` off.** Take `65 02 03 07  67 02 16 01`,
   filled with zeros to 64 KiB. With `--running 2.5.0`, both entries are decoded. Set byte 40,000 to
   `01`, and both are raw, followed by nearly 20,000 lines of `firmware []`. The exit code is 1, but
   no option recovers the entries. This is an easier way into the first review's gap 4. Should a
   firmware record with an empty name count as a change, when no release can have that name?
4. **`add lift.dict *.txt` can fix the releases in the wrong order.** The shell puts 2.10.0 before
   2.8.0 and 2.9.0. `list` then shows `[2.10.0 to 2.9.0]`, and `summary` has 2.10.0's section first,
   so a fault that began with that update can look like one that it cured. Should README.md warn?
5. **Dumps that overlap are counted twice.** If a lift is read on Monday and again on Tuesday, a
   summary of both shows a fault that happened once as `2 x`. NOTES.md only speaks of one dump that's
   named twice. Joining dumps is worse: after `00 05 32 2e 34 2e 30  65 02 03 07`, the wrapped dump
   `65 02 03 02` from a 2.5.0 lift reads "Door closing", unmarked and with exit code 0, even with
   `--running 2.5.0`. The bytes can't show either case. Should README.md warn of both?

The owner has already accepted that `sample` can panic on a dictionary that was altered and given a
valid checksum. It did for one of 1,623 flipped bits, and no other command that reads one did.

### Small things
- The message on standard error also counts nameless firmware records as entries. For gap 3's dump,
  `summary` prints "3 entries", and then "19,999 entries could only be shown as raw bytes".
- A release's name may hold a zero-width space. `list` then seems to show 2.6.0, while `expand` says
  `firmware 2.6.0 (not in the dictionary)`.
- Ctrl-C during `sample --out` leaves its partial output in a hidden file that ends in `.saving~`.
