// Builds what tests start from.
import ./dictionary { Dictionary }
import ./release

// Adds each templates file in turn to an empty dictionary.
pub fn dictionary_of(files: [Str]) -> Dictionary {
  var known = Dictionary.new()
  for file in files { _ = known.add(release.parse(file, known)) }
  known
}
