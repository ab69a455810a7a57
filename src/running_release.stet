// Decides what --running means for a dump. The option names the release that the controller was
// running when the dump was taken. That one wrote what came after the last change of firmware, and
// nothing before it.
import ./arguments
import ./decoder { Decoder, Trust, Writer }
import ./dictionary { Dictionary }
import ./dump { Record }
import ./entries_spec
import ./expansion
import ./lines_spec { lines_from, lines_of }

part proofs/running_release

// A dump that's ready to be read. `read_as` is the running release, if that's relied on.
pub data Start { lines: Decoder, read_as: Size? }

pub fn start(dictionary: Dictionary, bytes: [u8], running: Size?) -> Start {
  claim result.read_as == if is_relied_on(bytes) { running } else { none }
  claim result.lines.writer == first_writer(bytes, dictionary, running)
  claim identical(result.lines.dictionary, dictionary)
    and result.lines.bytes == bytes
    and result.lines.offset == 0

  if running is some(release) and has_only_entries(bytes, dictionary) {
    writer: Writer = :known(release, trust_in(release, bytes, dictionary))
    Start { lines: decoder.new(dictionary, bytes, writer), read_as: release }
  } else {
    Start { lines: decoder.new(dictionary, bytes, :not_recorded), read_as: none }
  }
}

// This looks no message up, so a dump that turns out to change firmware costs little.
fn has_only_entries(bytes: [u8], dictionary: Dictionary) -> Bool {
  claim result == is_relied_on(bytes)

  rest = skip_entries(bytes, dictionary, written_by: none)
  has_entry = rest.size < bytes.size and dump.find_unused(bytes) > 0

  // A change that was cut short counts too, since another release had taken over.
  has_entry and dump.first_number(rest) != dump.firmware_change
}

// Whatever the release couldn't have written may be a change of firmware that was damaged, so that
// puts it in doubt for the entries before, too.
fn trust_in(release: Size, bytes: [u8], dictionary: Dictionary) -> Trust {
  claim if is_relied_on(bytes) {
    (result is :in_doubt) == has_misfit(bytes, release, dictionary)
  }

  if skip_entries(bytes, dictionary, written_by: release).is_empty() { :sure } else { :in_doubt }
}

// Steps over whole entries, or just those that a release could have written, and returns the rest.
// That's empty if there's only unused flash.
fn skip_entries(bytes: [u8], dictionary: Dictionary, written_by: Size?) -> [u8] {
  unused_from = dump.find_unused(bytes)
  var offset: Size = 0
  while offset < unused_from {
    invariant offset <= bytes.size and (offset == 0 or dump.starts_with_record(bytes))
    invariant dump.changes_firmware(bytes) == dump.changes_firmware(bytes[offset..])
    invariant if written_by is some(release) {
      has_misfit(bytes, release, dictionary) == has_misfit(bytes[offset..], release, dictionary)
    }

    rest = bytes[offset..]
    (record, after) = dump.split_record(rest) else return rest
    if record.number == dump.firmware_change { return rest }
    if written_by is some(release) and not could_write(release, record, dictionary) { return rest }
    offset = bytes.size - after.size
  }

  []
}

fn could_write(release: Size, record: Record, dictionary: Dictionary) -> Bool {
  dictionary.message_in(release, record.number) is some(template)
    and arguments.can_unpack(template.blanks, record.payload)
}

// The rest of this file states the same rules for claims, and proves what follows from them.

// The dump has entries and no change of firmware, so the release that wrote last wrote them all.
pub spec fn is_relied_on(bytes: [u8]) -> Bool {
  dump.starts_with_record(bytes) and not dump.changes_firmware(bytes)
}

pub spec fn first_writer(bytes: [u8], dictionary: Dictionary, running: Size?) -> Writer {
  if running is some(release) and is_relied_on(bytes) {
    :known(release, if has_misfit(bytes, release, dictionary) { :in_doubt } else { :sure })
  } else {
    :not_recorded
  }
}

// Whether there's a leftover before unused flash, or a record that isn't one of the release's.
spec fn has_misfit(bytes: [u8], release: Size, dictionary: Dictionary) -> Bool {
  decreases bytes.size

  if dump.is_unused(bytes) { return false }
  record = dump.record_in(bytes) else return true
  template = dictionary.message_in(release, u64(record.number)) else return true
  record.payload.size != arguments.packed_size(template.blanks)
    or has_misfit(record.rest, release, dictionary)
}

// What was logged before a change of firmware is never read as the running release. That holds
// however little of the change was written, so long as it can't pass for unused flash.
pub proof fn running_spares_earlier_entries(
  earlier: [Record],
  change: [u8],
  dictionary: Dictionary,
  running: Size,
) {
  spec bytes = dump.series_bytes(earlier) + change

  require change.first() == 0 and not dump.is_unused(change)
  require bytes.size <= Size.max_items()  // No dump in memory is longer.

  claim lines_of(bytes, dictionary, running) == lines_of(bytes, dictionary, none)
  claim entries_spec.of(bytes, dictionary, running) == entries_spec.of(bytes, dictionary, none)

  dump.change_is_found(earlier, change)
}

// If the running release changes how any entry reads, there's one more line, which names it.
// Otherwise it leaves no trace. A summary's `read_as` goes by the same `is_relied_on`.
pub proof fn running_is_named_if_it_matters(bytes: [u8], dictionary: Dictionary, running: Size) {
  require running < dictionary.releases.size

  spec (told, plain) = (lines_of(bytes, dictionary, running), lines_of(bytes, dictionary, none))
  spec matters =
    entries_spec.of(bytes, dictionary, running) != entries_spec.of(bytes, dictionary, none)

  claim matters == is_relied_on(bytes)
  claim if matters {
    told.size == plain.size + 1
      and told[0].text == lines_spec.of_running(dictionary.releases[running].bytes)
  } else {
    told == plain
  }

  spec writer = first_writer(bytes, dictionary, running)
  expansion.same_count(bytes, 0, writer, dictionary, :not_recorded, dictionary)
}

// What's shown as bytes may be a change of firmware, so the running release may have written none
// of what's before it. Then no name is unmarked. A dump that shows no bytes isn't doubted at all.
pub proof fn damage_marks_every_name(bytes: [u8], dictionary: Dictionary, running: Size) {
  require running < dictionary.releases.size
  require is_relied_on(bytes)

  spec shows_bytes = lines_of(bytes, dictionary, running).any(line => line.raw_part is not none)
  spec shown = entries_spec.of(bytes, dictionary, running)

  claim every entry in shown {
    entry.writer == :known(running, if shows_bytes { :in_doubt } else { :sure })
  }

  claim if shows_bytes {
    every entry in shown { has_no_unmarked_name(entry, dictionary) }
  }

  spec trust: Trust = if has_misfit(bytes, running, dictionary) { :in_doubt } else { :sure }
  misfits_show_bytes(bytes, 0, running, trust, dictionary)
  doubt_stays_the_same(bytes, 0, running, trust, dictionary)
}

spec fn has_no_unmarked_name(entry: entries_spec.Shown, dictionary: Dictionary) -> Bool {
  entry.raw is not none
    or entry.logged.text.ends_with(" (release in doubt)".bytes)
    or (dictionary.messages.get(entry.number) is some(message)
      and every blank in message.template.blanks { blank.style is not :named(_) })
}
