// The lists as text to send, and as a spreadsheet.
import csv
import ./lists { FamilyList }
import ./marks { ToCheck }
import ./phrases
import ./queue { Case }

pub fn family_text(title: Str, list: FamilyList) -> Text {
  family = phrases.family_name(list.family)
  var text = "{title}\n{family}: {list.rows.size.with_noun("calf", "calves")}\n"
  for row in list.rows {
    remark = if row.exception is some(exception) { " ({exception.name})" } else { "" }
    warning = if row.is_in_doubt { ". In doubt" } else { "" }
    done = if row.record is some(record) { ". {phrases.record_on_list(record, list)}" } else { "" }
    text.add("Calf {row.calf}, mother {row.cow}{remark}{done}{warning}\n")
  }

  text
}

pub fn watch_text(title: Str, watched: [Case]) -> Text {
  var text = "{title}\nStill to watch: {watched.map(case => "{case.calf}").join(", ")}\n"
  for case in watched { text.add("Calf {case.calf}. {phrases.watch_reason(case)}\n") }
  text
}

pub fn check_text(title: Str, checks: [ToCheck]) -> Text {
  var text = "{title}\nMarks to check: {checks.map(it => "{it.mark.calf}").join(", ")}\n"
  for check in checks {
    text.add("Calf {check.mark.calf}. {phrases.check_reason(check)}\n")
  }

  text
}

pub fn spreadsheet(all: [FamilyList]) -> Text {
  // A :general cell gets an apostrophe only if it could run as a formula, which no tag can.
  var sheet = csv.Writer.for_people(',', [:words, :general, :general, :general, :general, :words])
  sheet.write_row(["Family", "Calf", "Mother", "Exception", "Remark", "Earmark"])
  for list in all {
    name = phrases.family_name(list.family)
    for row in list.rows {
      remark = if row.is_in_doubt { "In doubt" } else { "" }
      earmark = match row.record {
        some(:earmarked(family)) => family.name.text
        some(:let_go) => phrases.record_text(:let_go)
        none => ""
      }

      exception = row.exception?.label else ""
      sheet.write_row([name, "{row.calf}", row.cow, exception, remark, earmark])
    }
  }

  // Excel needs this mark to read letters such as á and č.
  "\u{feff}{sheet.take_text()}"
}
