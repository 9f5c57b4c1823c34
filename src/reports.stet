// What the commands print: tables with a heading, and tabs between the columns.
import ./audit { Summary }
import ./catalog { Catalog }
import ./classes { heaviest, lightest }
import ./districts { District, Tally }
import ./draws { Pick }
import ./fields { Field }
import ./samples { Sample }

pub fn field_table(fields: [Field]) -> Text {
  var text = "field\tweight\n"
  for field in fields { text.add("{field.id}\t{field.weight}\n") }
  text
}

pub fn district_name(district: District?) -> Text {
  if district is some(number) { "{number}" } else { "none" }
}

pub fn field_table_with_districts(fields: [(Field, District?)]) -> Text {
  var text = "field\tweight\tdistrict\n"
  for (field, district) in fields {
    text.add("{field.id}\t{field.weight}\t{district_name(district)}\n")
  }

  text
}

// The odds aren't reduced, so that they show the field's weight and the eligible fields' total.
// `drawn` counts the sample's lines so far.
fn add_picks(edit text: Text, number: Int, edit drawn: Int, picks: [Pick], ending: Str) {
  for pick in picks {
    drawn += 1
    text.add("{number}\t{drawn}\t{pick.field.id}\t{pick.field.weight}/{pick.total}{ending}")
  }
}

pub fn pick_table(samples: [Sample]) -> Text {
  var text = "sample\tdraw\tfield\todds\n"
  for sample in samples {
    var drawn = 0
    for round in sample.rounds {
      add_picks(edit text, sample.number, edit drawn, round.picks, "\n")
    }
  }

  text
}

pub fn pick_table_with_districts(samples: [Sample]) -> Text {
  var text = "sample\tdraw\tfield\todds\tdistrict\n"
  for sample in samples {
    var drawn = 0
    for round in sample.rounds {
      if round.plan.is_empty() {
        add_picks(edit text, sample.number, edit drawn, round.picks, "\tall\n")
      }

      var start = 0
      for quota in round.plan {
        picks = round.picks[start..start + quota.count]
        add_picks(edit text, sample.number, edit drawn, picks, "\t{quota.district}\n")
        start += quota.count
      }
    }
  }

  text
}

// Leaves out the empty classes.
pub fn class_table(catalog: Catalog) -> Text {
  var text = "weights\tfields\ttotal\n"
  for class, members in catalog.members {
    if members.count == 0 { continue }
    text.add("{lightest(class)}-{heaviest(class)}\t{members.count}\t{catalog.totals[class]}\n")
  }

  text
}

pub fn district_table(tallies: [Tally]) -> Text {
  var text = "district\tfields\teligible\ttotal\n"
  for tally in tallies {
    text.add("{district_name(tally.district)}\t{tally.fields}\t{tally.eligible}\t{tally.total}\n")
  }

  text
}

pub fn summary_table(summary: Summary) -> Text {
  "fields\ttotal\tsamples\tpages\n{summary.fields}\t{summary.total}\t{summary.samples}\t{summary.pages}\n"
}
