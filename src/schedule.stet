// Asks the Python module about each file, and decides whether its dates may go on the schedule.
import ./calculator { Calculator, Calculators }
import ./days { Day }
import ./exemptions { Exemption, Exemptions, UnknownCode }
import ./export { Entry }
import ./rules { Breach, Dates, Deadline, Event, LogBreach }
import ./spelling { as_seen }

pub data File { entry: Entry, outcome: Outcome }

pub type Outcome =
  | scheduled(Dates)
  | in_breach(Finding)
  | rejected(List<Rejection>)
  // Only a log leads to the rest.
  | reviews_done(declassification: Deadline)
  | released
  | in_log_breach(LogBreach)

// Returns the date of the event, if the file is waiting for it.
pub fn Outcome.outstanding(self, event: Event) -> read Deadline? {
  claim if self is :scheduled(dates) { result == dates.of(event) }
  claim (result is not none)
    == (self is :scheduled(_) or (self is :reviews_done(_) and event is :declassification))

  match self {
    :scheduled(dates) => dates.of(event)
    :reviews_done(declassification) => if event is :review { none } else { declassification }
    :in_breach(_) | :rejected(_) | :released | :in_log_breach(_) => none
  }
}

// The days that a file's dates have to stay between, and the code that sets the ceiling.
pub data Limits { origin: Day, ceiling: Int, ceiling_code: Text }

// Dates that break the rules, with the limits that they were held to.
pub data Finding { dates: Dates, limits: Limits, breaches: List<Breach> }

// A reason that a file has no dates at all.
pub type Rejection =
  | no_id
  | repeated_id
  | bad_origin
  | no_codes
  | unknown_code(UnknownCode)
  | module_failed(Text)

// This ends the run, since a module that's stuck would hold up every later file as well.
pub data Unanswered { line: Int }

// The office's rules in full, for claims.
spec fn obeys_rules(entry: Entry, dates: Dates, exemptions: Exemptions) -> Bool {
  origin = days.parse(entry.origin) else return false
  origin <= dates.review.day <= dates.declassification.day
    and is_within_ceiling(entry, dates.declassification.day, exemptions)
}

pub spec fn is_within_ceiling(entry: Entry, day: Int, exemptions: Exemptions) -> Bool {
  origin = days.parse(entry.origin) else return false
  entry.codes.size > 0 and every code in entry.codes {
    exemptions.by_code.get(code) is some(exemption)
      and (day <= origin + exemption.ceiling_days
        or is_outranked(exemption, entry.codes, exemptions))
  }
}

// Whether the dates that the file is waiting for, if any, obey the office's rules.
pub spec fn is_safe_to_list(file: File, exemptions: Exemptions) -> Bool {
  match file.outcome {
    :scheduled(dates) => obeys_rules(file.entry, dates, exemptions)
    :reviews_done(declassification) => days.parse(file.entry.origin) is some(origin)
      and origin <= declassification.day
      and is_within_ceiling(file.entry, declassification.day, exemptions)
    else => true
  }
}

spec fn is_outranked(exemption: Exemption, codes: [Text], exemptions: Exemptions) -> Bool {
  any code in codes {
    exemptions.by_code.get(code) is some(other) and other.rank > exemption.rank
  }
}

spec fn rejects_unknown_codes(entry: Entry, outcome: Outcome, exemptions: Exemptions) -> Bool {
  every at, code in entry.codes {
    if not exemptions.by_code.has(code) {
      outcome is :rejected(reasons)
        and reasons.has(:unknown_code(UnknownCode { text: code, position: at + 1 }))
    }
  }
}

spec fn is_on_several_rows(id: Str, entries: [Entry]) -> Bool {
  entries.count(entry => as_seen(entry.id) == as_seen(id)) > 1
}

// Whether the row has what it takes to work out a ceiling.
pub spec fn has_limits(entry: Entry, exemptions: Exemptions) -> Bool {
  days.parse(entry.origin) is not none
    and entry.codes.size > 0
    and every code in entry.codes { exemptions.by_code.has(code) }
}

// Whether there's nothing wrong with the row.
spec fn is_sound(entry: Entry, is_repeated: Bool, exemptions: Exemptions) -> Bool {
  as_seen(entry.id) != "" and not is_repeated and has_limits(entry, exemptions)
}

// Whether the reasons are all that's wrong with the row, and nothing else.
spec fn are_faults_of(
  entry: Entry,
  reasons: [Rejection],
  is_repeated: Bool,
  exemptions: Exemptions,
) -> Bool {
  every reason: Rejection {
    reasons.has(reason) == match reason {
      :no_id => as_seen(entry.id) == ""
      :repeated_id => as_seen(entry.id) != "" and is_repeated
      :bad_origin => days.parse(entry.origin) is none
      :no_codes => entry.codes.size == 0
      :unknown_code(code) =>
        entry.codes.get(code.position - 1) == code.text and not exemptions.by_code.has(code.text)
      :module_failed(_) => false
    }
  }
}

// Whether the outcome has the module's answer, unchanged.
spec fn passes_on(outcome: Outcome, answer: Calculators.dates) -> Bool {
  match outcome {
    :scheduled(dates) => answer == :ok(dates)
    :in_breach(finding) => answer == :ok(finding.dates)
    :rejected(reasons) => answer is :failed(error) and reasons == [:module_failed(error.message)]
    :reviews_done(_) | :released | :in_log_breach(_) => false
  }
}

// Whether the origin is the file's, and the ceiling is that of the file's most restrictive code,
// which is named.
spec fn are_own_limits(entry: Entry, limits: Limits, exemptions: Exemptions) -> Bool {
  named = exemptions.by_code.get(limits.ceiling_code) else return false
  limits.origin == days.parse(entry.origin)
    and limits.ceiling == limits.origin + named.ceiling_days
    and entry.codes.has(limits.ceiling_code)
    and every code in entry.codes {
      exemptions.by_code.get(code) is some(other)
        and other.rank <= named.rank
        and (other.rank < named.rank or named.ceiling_days <= other.ceiling_days)
    }
}

// Whether the finding lists each rule that its dates break, once, and no other.
spec fn lists_broken_rules(finding: Finding) -> Bool {
  (review, release) = (finding.dates.review.day, finding.dates.declassification.day)
  every breach: Breach {
    is_broken = match breach {
      :before_origin(:review) => review < finding.limits.origin
      :before_origin(:declassification) => release < finding.limits.origin
      :past_ceiling(:review) => review > finding.limits.ceiling
      :past_ceiling(:declassification) => release > finding.limits.ceiling
      :review_after_declassification => review > release
    }

    finding.breaches.count_of(breach) == if is_broken { 1 } else { 0 }
  }
}

pub fn assess_all(entries: [Entry], exemptions: Exemptions, calculator: Calculator) -> List<File> {
  // No row of the export is lost.
  claim if succeeds {
    result.size == entries.size and every at, file in result { file.entry == entries[at] }
  }

  // Each one is scheduled, in breach or rejected.
  claim if succeeds {
    every file in result { file.outcome is :scheduled(_) | :in_breach(_) | :rejected(_) }
  }

  // Whatever the module answers, only dates that obey the rules are scheduled.
  claim if succeeds {
    every file in result {
      if file.outcome is :scheduled(dates) { obeys_rules(file.entry, dates, exemptions) }
    }
  }

  // Dates that obey the rules are never called a breach.
  claim if succeeds {
    every file in result {
      if file.outcome is :in_breach(finding) {
        not obeys_rules(file.entry, finding.dates, exemptions)
      }
    }
  }

  // A finding has the file's own origin and ceiling, and exactly the rules that were broken.
  claim if succeeds {
    every file in result {
      if file.outcome is :in_breach(finding) {
        are_own_limits(file.entry, finding.limits, exemptions) and lists_broken_rules(finding)
      }
    }
  }

  // An unknown code always rejects its file, with the code's text and position.
  claim if succeeds {
    every file in result { rejects_unknown_codes(file.entry, file.outcome, exemptions) }
  }

  // A row with something wrong is rejected for each of its faults, and for no other reason.
  claim if succeeds {
    every file in result {
      is_repeated = is_on_several_rows(file.entry.id, entries)
      if not is_sound(file.entry, is_repeated, exemptions) {
        file.outcome is :rejected(reasons)
          and are_faults_of(file.entry, reasons, is_repeated, exemptions)
      }
    }
  }

  // Any other row gets the dates that the module gave for its origin and codes. It's only rejected
  // if the module failed on them, and then with the module's message.
  claim if succeeds {
    every file in result {
      if is_sound(file.entry, is_on_several_rows(file.entry.id, entries), exemptions) {
        any Calculators.dates(_, origin, codes) returned answer {
          origin == days.parse(file.entry.origin)
            and codes == file.entry.codes
            and passes_on(file.outcome, answer)
        }
      }
    }
  }

  // The run is only given up if the module gives no answer.
  claim fails == (Calculators.dates returned :timed_out | :canceled | :malformed)

  var rows_by_id = Map<Text, Int>()
  for at, entry in entries {
    invariant every id: Text {
      (rows_by_id.get(id) else 0) == entries[..at].count(row => as_seen(row.id) == id)
    }

    rows_by_id.increment(as_seen(entry.id))
  }

  var files = List<File>()
  for entry in entries {
    // Neither of two rows for one file is trusted, since one might release what the other covers.
    is_repeated = rows_by_id.get(as_seen(entry.id)) != 1
    files.push(File { entry, outcome: assess(entry, is_repeated, exemptions, calculator) })
  }

  files
}

fn assess(
  entry: Entry,
  is_repeated: Bool,
  exemptions: Exemptions,
  calculator: Calculator,
) -> Outcome {
  claim if succeeds { result is :scheduled(_) | :in_breach(_) | :rejected(_) }
  claim if succeeds { rejects_unknown_codes(entry, result, exemptions) }
  claim if succeeds and result is :scheduled(dates) { obeys_rules(entry, dates, exemptions) }
  claim if succeeds and result is :in_breach(finding) {
    not obeys_rules(entry, finding.dates, exemptions)
  }

  claim if succeeds and result is :in_breach(finding) {
    are_own_limits(entry, finding.limits, exemptions) and lists_broken_rules(finding)
  }

  claim if succeeds and not is_sound(entry, is_repeated, exemptions) {
    result is :rejected(reasons) and are_faults_of(entry, reasons, is_repeated, exemptions)
  }

  claim if succeeds and is_sound(entry, is_repeated, exemptions) {
    any Calculators.dates(_, origin, codes) returned answer {
      origin == days.parse(entry.origin) and codes == entry.codes and passes_on(result, answer)
    }
  }

  claim fails == (Calculators.dates returned :timed_out | :canceled | :malformed)

  reasons = rejections(entry, is_repeated, exemptions)
  if not reasons.is_empty() { return :rejected(reasons) }

  limits = limits_of(entry, exemptions)
  match calculator.dates(limits.origin, entry.codes) {
    :ok(dates) => check_dates(dates, limits)
    :failed(error) => :rejected([:module_failed(error.message)])
    :timed_out | :canceled | :malformed => fail Unanswered { line: entry.line }
  }
}

fn rejections(entry: Entry, is_repeated: Bool, exemptions: Exemptions) -> List<Rejection> {
  claim result.is_empty() == is_sound(entry, is_repeated, exemptions)
  claim are_faults_of(entry, result, is_repeated, exemptions)

  var reasons = List<Rejection>()
  if as_seen(entry.id).is_empty() {
    reasons.push(:no_id)
  } else if is_repeated {
    reasons.push(:repeated_id)
  }

  if days.parse(entry.origin) is none { reasons.push(:bad_origin) }
  if entry.codes.is_empty() { reasons.push(:no_codes) }
  for unknown in exemptions.unknown_codes(entry.codes) { reasons.push(:unknown_code(unknown)) }
  reasons
}

pub fn limits_of(entry: Entry, exemptions: Exemptions) -> Limits {
  // A row with a bad origin or bad codes is rejected before it gets here. Every caller has to prove
  // that, so neither panic can happen.
  proved require has_limits(entry, exemptions)

  claim are_own_limits(entry, result, exemptions)
  claim every day: Int {
    is_within_ceiling(entry, day, exemptions) == (day <= result.ceiling)
  }

  origin = days.parse(entry.origin) else panic("a bad origin was rejected")
  strictest = exemptions.most_restrictive(entry.codes) else panic("bad codes were rejected")
  Limits { origin, ceiling: origin + strictest.ceiling_days, ceiling_code: strictest.code }
}

fn check_dates(dates: Dates, take limits: Limits) -> Outcome {
  breaches = rules.breaches(dates, limits.origin, limits.ceiling)
  if breaches.is_empty() {
    :scheduled(dates)
  } else {
    :in_breach(Finding { dates, limits, breaches })
  }
}
