// Reads a dump's records in order, and follows which release wrote them.
import ./arguments
import ./dictionary { Dictionary }
import ./dump { Record }
import ./raw_parts { RawPart }
import ./release { Number }
import ./template { Template }

// The release that wrote an entry. A known one has its position in the dictionary.
pub type Writer = not_recorded | unknown | known(release: Size, trust: Trust)

// A release is in doubt after an entry that it couldn't have written, which may be a firmware
// record that was damaged.
pub type Trust = sure | in_doubt

// Why an entry can only be shown as bytes.
pub table RawReason | message: Str {
  no_release        | "no release recorded yet"
  unknown_release   | "unknown release"
  unknown_message   | "not a message of this release"
  wrong_size        | "wrong size for this message"
}

// An entry keeps the dictionary that decoded it, so that it can't be shown with another's names.
pub type Entry {
  pub readonly dictionary: read Dictionary,
  pub readonly number: Number,
  pub readonly release: Size,
  pub readonly trust: Trust,
  pub readonly template: read Template,
  pub readonly values: List<Int>,
}
  claim @dictionary.message_in(@release, @number) == @template
  claim arguments.fit(@values, @template.blanks)

// The rest of a dump, if it's all 00 or all ff. If the record before ends in that byte too, the
// power may have failed before all of it was written.
pub data Unused { size: Size, fill: u8, may_follow_cut: Bool }

pub type Reading =
  | firmware(name: [u8], is_known: Bool)
  | decoded(Entry)
  | raw(Record, RawReason)
  | leftover([u8])  // The rest of the dump, which doesn't start with a whole record.
  | unused(Unused)

pub data Line { offset: Size, reading: Reading }

// What the line only shows as bytes. Those of a firmware's name may be entries that were misread.
pub fn Line.raw_part(self) -> RawPart? {
  match @reading {
    :firmware(name, false) if dump.printable_name(name) is none => :firmware_name
    :firmware(_, _) | :decoded(_) | :unused(_) => none
    :raw(_, _) => :entry
    :leftover(_) => :leftover
  }
}

pub type Decoder {
  pub readonly dictionary: read Dictionary,
  pub readonly bytes: [u8],
  pub readonly offset: Size,
  pub readonly writer: Writer,
  unused_from: Size,  // It's found once, since a long run of zeros has many records.
} where offset <= bytes.size
  claim dump.is_unused_from(@bytes, @unused_from)

// `writer` wrote any entries that come before the first firmware record.
pub fn new(dictionary: Dictionary, bytes: [u8], writer: Writer) -> Decoder {
  claim identical(result.dictionary, dictionary) and result.bytes == bytes
  claim result.offset == 0 and result.writer == writer

  Decoder { dictionary, bytes, offset: 0, writer, unused_from: dump.find_unused(bytes) }
}

pub Decoder is Iterator {
  fn next(edit self) -> Line? {
    spec start = old @offset
    spec unread = (old @bytes)[start..]

    claim never panics
    claim identical(@dictionary, old @dictionary) and @bytes == old @bytes

    // Every byte belongs to exactly one line: each starts where the last ended, until none is left.
    claim (result is none) == unread.is_empty()
    claim if result is some(line) { line.offset == start and @offset > start }

    // An unused line hides no byte of another value.
    claim if result is some(line) and line.reading is :unused(flash) {
      flash.size == @offset - start and every at in start..@offset { @bytes[at] == flash.fill }
    }

    // Whatever came before a record, it's read, and the bytes after it are next.
    claim if dump.is_unused(unread) {
      @offset == @bytes.size
        and if result is some(line) {
          line.reading is :unused(flash)
            and flash.may_follow_cut == (start > 0 and @bytes[start - 1] == @bytes[start])
        }
    } else if dump.split_record(unread) is some((record, after)) {
      @bytes[@offset..] == after
        and result is some(line)
        and if record.number == dump.firmware_change {
          @writer == writer_named(record.payload, @dictionary)
            and line.reading is :firmware(name, is_known)
            and name == record.payload
            and is_known == (@writer is :known(_, _))
        } else {
          is_right(line.reading, record, old @writer, @dictionary)
            and @writer == writer_after(old @writer, line.raw_part())
        }
    } else {
      @offset == @bytes.size
        and result is some(line)
        and line.reading is :leftover(bytes)
        and bytes == unread
    }

    offset = @offset
    rest = @bytes[offset..]
    if rest.is_empty() { return none }
    if offset >= @unused_from {
      @offset = @bytes.size
      flash = Unused { size: rest.size, fill: rest[0], may_follow_cut: offset > @unused_from }
      return Line { offset, reading: :unused(flash) }
    }

    (record, after) = dump.split_record(rest) else {
      @offset = @bytes.size
      return Line { offset, reading: :leftover(rest) }
    }

    @offset = @bytes.size - after.size
    if record.number != dump.firmware_change {
      reading = read_entry(record, @writer, @dictionary)
      if reading is :raw(_, _) and @writer is :known(release, _) {
        @writer = :known(release, :in_doubt)
      }

      return Line { offset, reading }
    }

    @writer = if @dictionary.find_release(record.payload) is some(at) {
      :known(at, :sure)
    } else {
      :unknown
    }

    Line { offset, reading: :firmware(record.payload, @writer is :known(_, _)) }
  }
}

// This is inline, since a call for each entry slows a dump by a few percent.
inline fn read_entry(record: Record, writer: Writer, dictionary: Dictionary) -> Reading {
  claim is_right(result, record, writer, dictionary)

  (release, trust) = match writer {
    :not_recorded => return :raw(record, :no_release)
    :unknown => return :raw(record, :unknown_release)
    :known(position, trust) => (position, trust)
  }

  template =
    dictionary.message_in(release, record.number) else return :raw(record, :unknown_message)
  values = arguments.unpack(template.blanks, record.payload) else return :raw(record, :wrong_size)
  :decoded(Entry { dictionary, number: record.number, release, trust, template, values })
}

// The writer is the release of exactly this name, or is unknown because there's none.
pub spec fn writer_named(name: [u8], dictionary: Dictionary) -> Writer {
  if dictionary.releases.find_where(known => known.bytes == name) is some(at) {
    :known(at, :sure)
  } else {
    :unknown
  }
}

// An entry never changes the release or ends a doubt, and one that's raw starts a doubt.
pub spec fn writer_after(writer: Writer, raw_part: RawPart?) -> Writer {
  if raw_part is not none and writer is :known(release, _) {
    :known(release, :in_doubt)
  } else {
    writer
  }
}

// An entry is decoded by its writer's template if that fits it, and otherwise keeps all its bytes.
spec fn is_right(reading: Reading, record: Record, writer: Writer, dictionary: Dictionary) -> Bool {
  if writer is :known(release, trust)
      and dictionary.message_in(release, record.number) is some(template)
      and record.payload.size == arguments.packed_size(template.blanks) {
    reading is :decoded(entry)
      and identical(entry.dictionary, dictionary)
      and entry.number == record.number
      and entry.release == release
      and entry.trust == trust
      and entry.template == template
      and arguments.holds_values(record.payload, template.blanks, entry.values)
  } else {
    reading is :raw(shown, reason)
      and shown.number == record.number
      and shown.payload == record.payload
      and is_true_reason(reason, record, writer, dictionary)
  }
}

spec fn is_true_reason(
  reason: RawReason,
  record: Record,
  writer: Writer,
  dictionary: Dictionary,
) -> Bool {
  match reason {
    :no_release => writer is :not_recorded
    :unknown_release => writer is :unknown
    :unknown_message =>
      writer is :known(release, _) and dictionary.message_in(release, record.number) is none
    :wrong_size => writer is :known(release, _)
      and dictionary.message_in(release, record.number) is some(template)
      and record.payload.size != arguments.packed_size(template.blanks)
  }
}
