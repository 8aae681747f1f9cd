// The lists as text to send, and as a spreadsheet.
import csv
import ./doubts { Doubt }
import ./earmarking { Record }
import ./lists { FamilyList }
import ./marks { ToCheck }
import ./queue { Case }

pub fn record_text(record: Record) -> Text {
  match record {
    :earmarked(family) => "Earmarked for {family.name.text}"
    :let_go => "Let go unmarked"
  }
}

// On its own family's list, a mark needs no name.
pub fn record_on_list(record: Record, list: FamilyList) -> Text {
  if record is :earmarked(family) and family.id == list.family?.id { return "Earmarked" }
  record_text(record)
}

pub fn family_text(title: Str, list: FamilyList) -> Text {
  var text = "{title}\n{list.heading()}: {list.rows.size.with_noun("calf", "calves")}\n"
  for row in list.rows {
    remark = if row.exception is some(exception) { " ({exception.name})" } else { "" }
    warning = if row.is_in_doubt { ". In doubt" } else { "" }
    done = if row.record is some(record) { ". {record_on_list(record, list)}" } else { "" }
    text.add("Calf {row.calf}, mother {row.cow}{remark}{done}{warning}\n")
  }

  text
}

pub fn doubt_reason(doubt: Doubt) -> Text {
  other = doubt.other else return "In doubt: no sighting puts it with its mother {doubt.mother}"
  "In doubt: {other.cow} weighs {other.weight}, and its mother {doubt.mother} weighs {doubt.mothers_weight}"
}

// Why a calf is still watched, and the cows that it may belong to.
pub fn watch_reason(case: Case) -> Text {
  if case.doubt is some(doubt) { return doubt_reason(doubt) }
  cows = case.open_candidates().map(candidate => candidate.cow)
  if cows.is_empty() { case.standing.label } else { "{case.standing.label}: {cows.join(" or ")}" }
}

pub fn watch_text(title: Str, watched: [Case]) -> Text {
  var text = "{title}\nStill to watch: {watched.map(case => "{case.calf}").join(", ")}\n"
  for case in watched { text.add("Calf {case.calf}. {watch_reason(case)}\n") }
  text
}

pub fn check_reason(check: ToCheck) -> Text {
  earmarked = record_text(:earmarked(check.mark.family))
  match check.concern {
    :no_family => "{earmarked}, now has no family"
    :other_family(family) => "{earmarked}, now belongs to {family.name.text}"
    :in_doubt(doubt) => doubt_reason(doubt)
  }
}

pub fn check_text(title: Str, checks: [ToCheck]) -> Text {
  var text = "{title}\nMarks to check: {checks.map(it => "{it.mark.calf}").join(", ")}\n"
  for check in checks { text.add("Calf {check.mark.calf}. {check_reason(check)}\n") }
  text
}

pub fn spreadsheet(all: [FamilyList]) -> Text {
  // A :general cell gets an apostrophe only if it could run as a formula, which no tag can.
  var sheet = csv.Writer.for_people(',', [:words, :general, :general, :general, :general, :words])
  sheet.write_row(["Family", "Calf", "Mother", "Exception", "Remark", "Earmark"])
  for list in all {
    for row in list.rows {
      remark = if row.is_in_doubt { "In doubt" } else { "" }
      earmark = match row.record {
        some(:earmarked(family)) => family.name.text
        some(:let_go) => record_text(:let_go)
        none => ""
      }

      exception = row.exception?.label else ""
      sheet.write_row([list.heading(), "{row.calf}", row.cow, exception, remark, earmark])
    }
  }

  // Excel needs this mark to read letters such as á and č.
  "\u{feff}{sheet.take_text()}"
}
