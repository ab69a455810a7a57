// A dictionary as text: each entry once, with the releases in which it applied.
import ./dictionary { Dictionary }
import ./history { History }

pub fn describe(dictionary: Dictionary) -> Text {
  var text = "releases {dictionary.releases.join(", ")}\n"
  for id, versions in dictionary.tables {
    for version in versions {
      text.add("\n{id.source()}  [{release_names(version.applied, dictionary.releases)}]\n")
      for label in version.names.labels { text.add("  {label.value} {label.name}\n") }
    }
  }

  if not dictionary.messages.is_empty() { text.add("\n") }
  for number in dictionary.messages.keys().sorted() {
    entry = dictionary.messages[number]
    applied = release_names(entry.applied, dictionary.releases)
    text.add("message {number} {entry.template.source()}  [{applied}]\n")
  }

  text
}

fn release_names(applied: History, releases: [Text]) -> Text {
  spans = applied.spans.map(span => {
    first = releases[span.first]
    if span.first == span.last { copy first } else { "{first} to {releases[span.last]}" }
  })

  spans.join(", ")
}
