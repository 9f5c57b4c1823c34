// What the commands print: tables with a heading, and tabs between the columns.
import ./catalog { Catalog }
import ./classes { heaviest, lightest }
import ./fields { Field }

pub fn field_table(fields: [Field]) -> Text {
  var text = "field\tweight\n"
  for field in fields { text.add("{field.id}\t{field.weight}\n") }
  text
}

// Leaves out the empty classes.
pub fn class_table(catalog: Catalog) -> Text {
  var text = "weights\tfields\ttotal\n"
  for class, members in catalog.members {
    if members.count == 0 { continue }
    text.add("{lightest(class)}-{heaviest(class)}\t{members.count}\t{catalog.totals[class]}\n")
  }

  text
}
