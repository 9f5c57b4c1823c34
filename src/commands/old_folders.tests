// Folders that earlier builds wrote still open.
import server/scenarios { run_command }
import /src/page { page_bytes }
import ./helpers/answers {
  district_heading, failure, heading, old_journal, out_of_date, picked_in, survey_heading,
}
import ./helpers/farms { farm, saved_file, with_saved_farm }

test "a folder from an earlier build keeps its list, its picks and its generator" with scenarios {
  format = each(1..=6)
  sample_count = if format < 5 { 3 } else { 4 }
  with_saved_farm(format, () => {
    for report in ["list", "classes", "picks"] {
      expect farm(report).bytes == saved_file(format, "{report}.tsv")
    }

    expect farm("get 9223372036854775807") == "1000\n"
    if format < 5 {
      expect farm("districts") == district_heading + "none\t600\t500\t30995\n"
    } else {
      expect farm("districts").bytes == saved_file(format, "districts.tsv")
      expect farm("survey 9", input: "0 3\n2000 2\n").bytes == saved_file(format, "survey.tsv")
    }

    expect farm("check").contains("\n600\t30995\t{sample_count}\t")
    earlier = farm("picks")
    expect earlier.ends_with(farm("draw 5 3").trim_prefix(heading))
    expect run_command("farm draw 3 2").exit_code == 1

    next = farm("draw 8 10")
    expect next.bytes == saved_file(format, "next.tsv")
    expect farm("list").bytes == saved_file(format, "list.tsv")

    // This takes one of the free pages.
    expect farm("apply", input: "set 1 2\nremove 3\n") == ""
    expect farm("picks") == earlier + next.trim_prefix(heading)
    expect farm("check").contains("\n600\t30930\t{sample_count + 1}\t")

    expect farm("set 1 2 77") == ""
    expect run_command("farm survey 10", input: "77 1\n").stdout
      == survey_heading + "10\t1\t1\t2/2\t77\n"
  })
}

test "an earlier build's sample is topped up in its old place" with scenarios {
  with_saved_farm(each(1..=6), () => {
    (before, sample) = (farm("picks"), farm("picks 7"))
    whole = farm("draw 7 500 --top-up")
    expect whole.starts_with(sample) and farm("picks") == whole + before.trim_prefix(sample)

    ids = Set.of(picked_in(whole))
    expect ids.size == 500
    expect farm("check").contains("\n600\t30995\t")
  })
}

test "an earlier build's journal is out of date once this one has made a change" with scenarios {
  format = each(1..=6)
  with_saved_farm(format, () => {
    expect farm("set 1 2") == ""
    scenarios.write_file("farm/journal", saved_file(format, "journal"))
    expect run_command("farm get 1") == failure(4, old_journal)
  })
}

test "a folder from before the ledger is read whole only until its first change" with scenarios {
  with_saved_farm(1, () => {
    expect run_command("farm get 3 --stats").stderr == "pages read: 24, written: 0\n"
    expect farm("apply") == ""
    expect run_command("farm get 3 --stats").stderr == "pages read: 6, written: 0\n"
    expect farm("picks").bytes == saved_file(1, "picks.tsv")
  })
}

test "a page that was out of date before there was a ledger isn't entered in one" with scenarios {
  with_saved_farm(1, () => {
    // Only the journal has the latest version of page 15, which ends the log.
    journal = saved_file(1, "journal")
    (_, heading_words) = page.decode(journal[..page_bytes]) else panic("the journal has a heading")
    var kept = page.encode(-1, [heading_words[0], heading_words[1] - 1])
    for saved in journal[page_bytes..].chunks(page_bytes) {
      if page.decode(saved)?.0 != 15 { kept.extend(saved) }
    }

    scenarios.write_file("farm/journal", kept)
    expect run_command("farm {each("set 1 1", "draw 5 3", "picks")}") == failure(4, out_of_date)
  })
}
