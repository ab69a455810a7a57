// Builds what tests start from.
import ./dictionary { Dictionary }
import ./release { Release }
import ./templates_file

// Parses a templates file for an empty dictionary.
pub fn release_of(file: Str) -> Release { templates_file.parse(file, Dictionary.new()) }

// Adds each templates file in turn to an empty dictionary.
pub fn dictionary_of(files: [Str]) -> Dictionary {
  var known = Dictionary.new()
  for file in files { _ = known.add(templates_file.parse(file, known)) }
  known
}
