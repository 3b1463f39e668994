// Words the results: a map of the stages, and what each damaging trial did to the records.
import printf
import unicode
import ./campaign { Results, RowVerdict }
import ./compare { Difference }
import ./ending { Ending }
import ./records { Mismatch }
import ./stages { Action, Stage }
import ./trial { Kill, Trial }

// The report shows this much of a trial. The trial's own folder has it all.
const max_lines_shown = 6

pub fn folder_of(tested: Trial) -> Text { "trial-{tested.number.zero_pad(3)}" }

// `cleared` holds the patterns of what was deleted after each kill.
pub fn render(results: Results, cleared: [Text]) -> Text {
  places = places_of(results)
  sections = [
    stage_map(results, places),
    recovery_map(results, places),
    dangers(results),
    as_text(cleared.map(pattern => "Cleared after each kill: {pattern}"))
      + conclusion(results, places),
  ]
  sections.filter(section => not section.is_empty()).join("\n")
}

// Every stage of the uninterrupted run, and then any other place where a kill landed.
fn places_of(results: Results) -> List<List<Stage>> {
  var places = Set<List<Stage>>()
  for stage, _ in results.event_counts { places.add([stage]) }
  for tested in results.trials { places.add(campaign.stages_of(tested)) }
  places.keys()
}

table verdict_text(verdict: RowVerdict) -> Str {
  :safe      => "safe"
  :dangerous => "DANGEROUS"
  :untested  => "not tested"
  :in_doubt  => "in doubt"
}

fn stage_map(results: Results, places: [List<Stage>]) -> Text {
  var rows: List<List<Text>> = [["Killed after it", "Points", "Kills", "Damaging", "Verdict"]]
  for place in places {
    [stage] = place else continue
    points = results.event_counts.get(stage) else 0
    rows.push([stage_text(stage), "{points}"] + tally(results, place))
  }

  unicode.format_table(rows, [:left, :right, :right, :right])
}

fn recovery_map(results: Results, places: [List<Stage>]) -> Text {
  var rows: List<List<Text>> = [
    ["Killed after it", "and in recovery after it", "Kills", "Damaging", "Verdict"],
  ]
  for place in places {
    [first, _] = place else continue
    example = results.trials_in(place)[0]
    rows.push([stage_text(first), last_kill_text(example)] + tally(results, place))
  }

  if rows.size == 1 { "" } else { unicode.format_table(rows, [:left, :left, :right, :right]) }
}

fn tally(results: Results, place: [Stage]) -> List<Text> {
  trials = results.trials_in(place)
  [
    "{trials.size}",
    "{trials.count(tested => tested.is_damaging)}",
    verdict_text(results.verdict_in(place)),
  ]
}

fn stage_text(stage: Stage) -> Text { phrase(stage.action, stage.name) }

// What only a recovery does has no name from the clean runs, so it's shown by an example.
fn last_kill_text(tested: Trial) -> Text {
  kill = tested.kills[tested.kills.size - 1]
  if tested.kills.size > 1 and kill.landed.stage.name == "*" {
    phrase(kill.last_event.action, kill.last_event.subject)
  } else {
    stage_text(kill.landed.stage)
  }
}

fn phrase(action: Action, subject: Str) -> Text {
  if action is :printed { "{action.verb} \"{subject}\"" } else { "{action.verb} {subject}" }
}

// One damaging trial for each dangerous stage, and where the others are. Recoveries that were
// killed in the same stage go together, wherever their first kills landed.
fn dangers(results: Results) -> Text {
  var groups = Map<Text, List<Trial>>()
  for tested in results.trials {
    if not tested.is_damaging { continue }
    during = if tested.kills.size > 1 { "in recovery, " } else { "" }
    groups.get_or_insert("{during}after it {last_kill_text(tested)}", []).push(tested)
  }

  var sections = List<Text>()
  for place, damaging in groups {
    first = damaging[0]
    var lines = describe(first)
    hidden = lines.size - max_lines_shown
    if hidden > 0 {
      lines.truncate(max_lines_shown)
      lines.push("... and {hidden} more in {folder_of(first)}/differences.txt")
    }

    lines.push("Preserved in {damaging.map(tested => folder_of(tested)).join(", ")}")
    sections.push(as_text(["Dangerous: {place}"]) + as_text(lines, "  "))
  }

  sections.join("\n")
}

// The batch chose much of what's in these lines, so they mustn't control the reader's terminal.
pub fn as_text(lines: [Text], indent: Str = "") -> Text {
  lines.map(line => "{indent}{printf.replace_control_chars(line.replace("\t", "\\t"))}\n").join("")
}

// What happened in a trial, with every difference.
pub fn describe(tested: Trial) -> List<Text> {
  var lines = List<Text>()
  for index, kill in tested.kills {
    lines.push(
      "The {if index == 0 { "first run" } else { "recovery" }} was killed {kill_text(kill)}"
    )
  }

  lines.push("The rerun {ending_text(tested.rerun_ending)}.")
  lines + tested.differences.flat_map(difference => difference_lines(difference))
}

fn kill_text(kill: Kill) -> Text {
  event = kill.last_event
  var text = "after it {phrase(event.action, event.subject)} (point {kill.landed.occurrence})."
  if event.action is not :printed and kill.last_message is some(message) {
    text.add(" Its last message was \"{message}\".")
  }

  text
}

pub fn ending_text(ending: Ending) -> Text {
  match ending {
    :exited(code) => "exited with {code}"
    :crashed(signal) => "died of signal {signal}"
    :not_started(cause) => "couldn't start: {cause.reason}"
    :timed_out => "didn't finish within the time limit (see --timeout)"
    :interrupted | :kill_too_late => "was killed"
  }
}

pub fn difference_lines(difference: Difference) -> List<Text> {
  findings: List<Text> = match difference.change {
    :missing => ["is missing"]
    :extra => ["is left over: an uninterrupted run doesn't leave it"]
    :replaced => ["is another kind of file, or a link to another place"]
    :unreadable(ending) => ["can't be read: its reader {ending_text(ending)}"]
    :other_bytes(expected, found) => [
      "isn't text, and differs ({found} bytes, expected {expected})",
    ]
    :other_records(mismatches) => mismatches.map(mismatch => mismatch_text(mismatch))
    :reordered => ["has the same records in another order"]
  }

  findings.map(finding => "{difference.path} {finding}")
}

fn mismatch_text(mismatch: Mismatch) -> Text {
  problem = if mismatch.expected == 0 {
    "an unexpected"
  } else if mismatch.found > mismatch.expected {
    "a duplicated"
  } else {
    "a lost"
  }

  line = mismatch.record.utf8_lossy()
  shown = if line.ends_with("\n") {
    line.trim_suffix("\n").trim_suffix("\r")
  } else {
    "{line} (no line end)"
  }

  "has {problem} record (found {mismatch.found}, expected {mismatch.expected}): {shown}"
}

fn conclusion(results: Results, places: [List<Stage>]) -> Text {
  harmless = results.trials.filter(tested => not tested.is_damaging)
  caveats: List<(Int, Str)> = [
    (results.missed_kills, "Kills that came after completion or never came, and don't count"),
    (
      results.doubts.size,
      "Recoveries that hung or left other files, perhaps because of the tester",
    ),
    (places.count(place => results.trials_in(place).is_empty()), "Stages in which no kill landed"),
    (
      harmless.count(tested => not tested.differences.is_empty()),
      "Reruns that only changed the order of records (see --ordered)",
    ),
    (
      harmless.count(tested => tested.rerun_ending is not :exited(0)),
      "Reruns that failed, but left the right files",
    ),
    (
      results.runs_with_missed_changes,
      "Runs in which changes were missed, so a stage may be wrongly named",
    ),
  ]

  var lines = caveats.filter(caveat => caveat.0 > 0).map(((count, what)) => "{what}: {count}")
  verdict = results.verdict()
  if verdict is :inexact {
    lines.push("Part of the batch ran in a session of its own (setsid), where kills can come late.")
  }

  trials = results.trials.size.with_noun("trial", "trials")
  lines.push(match verdict {
    :safe => "NO DAMAGE in {trials}."
    :dangerous =>
      "NOT SAFE to run again: damage in {results.trials.size - harmless.size} of {trials}."
    :untested if results.trials.is_empty() =>
      "NOTHING WAS TESTED: no kill arrived before the batch completed."
    :untested => "INCOMPLETE: no damage in {trials}, but some file changes weren't tested."
    :in_doubt => "INCOMPLETE: no damage in {trials}, but some recoveries are in doubt."
    :inexact => "INCOMPLETE: no damage in {trials}, but kills couldn't be kept exact."
  })

  as_text(lines)
}
