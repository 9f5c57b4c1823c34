// What the commands print: tables with a heading, and tabs between the columns.
import ./audit { Summary }
import ./catalog { Catalog }
import ./classes { heaviest, lightest }
import ./districts { District, Tally }
import ./fields { Field }
import ./samples { Sample }

pub fn field_table(fields: [Field]) -> Text {
  var text = "field\tweight\n"
  for field in fields { text.add("{field.id}\t{field.weight}\n") }
  text
}

pub fn district_name(district: District?) -> Text {
  if district is some(number) { "{number}" } else { "none" }
}

pub fn field_table_with_districts(fields: [(Field, District?)]) -> Text {
  var text = "field\tweight\tdistrict\n"
  for (field, district) in fields {
    text.add("{field.id}\t{field.weight}\t{district_name(district)}\n")
  }

  text
}

// The odds aren't reduced, so that they show the field's weight and the eligible fields' total.
fn add_picks(edit text: Text, sample: Sample, start: Int, count: Int, ending: Str) {
  for at in start..start + count {
    pick = sample.picks[at]
    text.add("{sample.number}\t{at + 1}\t{pick.field.id}\t{pick.field.weight}/{pick.total}{ending}")
  }
}

pub fn pick_table(samples: [Sample]) -> Text {
  var text = "sample\tdraw\tfield\todds\n"
  for sample in samples { add_picks(edit text, sample, 0, sample.picks.size, "\n") }
  text
}

pub fn pick_table_with_districts(samples: [Sample]) -> Text {
  var text = "sample\tdraw\tfield\todds\tdistrict\n"
  for sample in samples {
    if sample.plan.is_empty() {
      add_picks(edit text, sample, 0, sample.picks.size, "\tall\n")
    }

    var start = 0
    for quota in sample.plan {
      add_picks(edit text, sample, start, quota.count, "\t{quota.district}\n")
      start += quota.count
    }
  }

  text
}

// Leaves out the empty classes.
pub fn class_table(catalog: Catalog) -> Text {
  var text = "weights\tfields\ttotal\n"
  for class, members in catalog.members {
    if members.count == 0 { continue }
    text.add("{lightest(class)}-{heaviest(class)}\t{members.count}\t{catalog.totals[class]}\n")
  }

  text
}

pub fn district_table(tallies: [Tally]) -> Text {
  var text = "district\tfields\teligible\ttotal\n"
  for tally in tallies {
    text.add("{district_name(tally.district)}\t{tally.fields}\t{tally.eligible}\t{tally.total}\n")
  }

  text
}

pub fn summary_table(summary: Summary) -> Text {
  "fields\ttotal\tsamples\tpages\n{summary.fields}\t{summary.total}\t{summary.samples}\t{summary.pages}\n"
}
