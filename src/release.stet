// All that one firmware release defines.
import ./template { TableId, Template }

// A message's number. In a dump, 0 marks a change of firmware, so no message has it.
pub type Number = u64

// The name of a state, or of the flag whose bit position is `value`.
pub data Label { value: Int, name: Text }

// The labels are in order, so two tables that were only listed differently are equal.
pub data Table { labels: List<Label> }
  where every i in 1..labels.size { labels[i - 1].value < labels[i].value }

pub fn Table.name_of(self, value: Int) -> Str? {
  claim if @labels.first_where(row => row.value == value) is some(row) {
    result is some(name) and name == row.name
  } else {
    result is none
  }

  label = try @labels.get(@labels.partition_point(each_label => each_label.value < value))
  if label.value == value { label.name[..] } else { none }
}

pub type Release {
  pub readonly name: Text,
  pub readonly messages: Map<Number, Template>,
  pub readonly tables: Map<TableId, Table>,
}
  claim has_its_tables(@messages, @tables)

pub Release is Equal

pub fn Release.new(
  take name: Text,
  take messages: Map<Number, Template>,
  take tables: Map<TableId, Table>,
) -> Release {
  proved require has_its_tables(messages, tables)

  Release { name, messages, tables }
}

// Every table that a message uses is defined.
pub spec fn has_its_tables(messages: Map<Number, Template>, tables: Map<TableId, Table>) -> Bool {
  every _, message in messages {
    every blank in message.blanks {
      if blank.style is :named(id) { tables.has(id) }
    }
  }
}

test "a table names only the values that it lists" {
  names = Table { labels: [Label { value: 2, name: "closed" }, Label { value: 5, name: "open" }] }
  expect [1, 2, 3, 5, 6].map(value => "{names.name_of(value) else "?"}")
    == ["?", "closed", "?", "open", "?"]
}
