// Sorts what a batch was seen to do into stages, under names that are the same in every run.
import ./masks

pub table Action | verb: Str {
  printed        | "printed"
  created        | "created"
  wrote          | "wrote to"
  renamed        | "renamed a file to"
  removed        | "removed"
  touched        | "touched"
}

// One message or file change. The subject is the message, or the path below the work folder.
pub data Event { action: Action, subject: Text }

// Events that are alike, such as every write to ledger.csv, or every "paid #".
pub data Stage {
  action: Action,
  name: Text,
  // No event that's seen is in it, even one with this action and name.
  is_unreachable: Bool = false,
}

// With more names than this under one wildcard, they're taken for data, such as a slip for each
// employee, and share a stage.
const max_similar_names = 8
const max_unrelated_names = 40

data Name { is_message: Bool, text: Text }

// The names that are specific enough to be useful, and that will come up again in the next run.
pub type Vocabulary { names: Set<Name> }

// A name that only one of two clean runs used, such as a temporary file's, can't be aimed at.
pub fn Vocabulary.learn(first_run: [Event], second_run: [Event]) -> Vocabulary {
  second_tree = name_tree(second_run)
  used_exactly = Set.of(
    exact_names(first_run)
      .intersection(exact_names(second_run))
      .map(name => Name { ..name, text: without_numbers(name.text) })
  )

  var useful = Set<Name>()
  for wider, in_first_run in name_tree(first_run) {
    in_second_run = second_tree.get(wider) else continue
    var narrower = in_first_run.intersection(in_second_run)

    // Among random names, two can be alike by chance once their numbers are left out.
    if not wider.is_message and in_first_run != in_second_run {
      narrower = narrower.intersection(used_exactly)
    }

    limit = if wider.text == "*" { max_unrelated_names } else { max_similar_names }
    if narrower.size <= limit { useful.add_all(narrower) }
  }

  Vocabulary { names: useful }
}

pub fn Vocabulary.union(self, other: Vocabulary) -> Vocabulary {
  Vocabulary { names: @names.union(other.names) }
}

// The names that are directly under each wildcard.
fn name_tree(events: [Event]) -> Map<Name, Set<Name>> {
  var tree = Map<Name, Set<Name>>()
  for event in events {
    names = names_of(event)
    for at in 1..names.size { tree.get_or_insert(names[at - 1], Set()).add(names[at]) }
  }

  tree
}

// The names of the file changes, digits and all.
fn exact_names(events: [Event]) -> Set<Name> {
  var names = Set<Name>()
  for event in events {
    if event.action is not :printed { names.extend(names_for(event.subject, is_message: false)) }
  }

  names
}

pub fn Vocabulary.stage_of(self, event: Event) -> Stage {
  names = names_of(event)
  var at = 0
  while at + 1 < names.size and @names.has(names[at + 1]) { at += 1 }
  Stage { action: event.action, name: names[at].text }
}

pub fn Vocabulary.stages_of(self, events: [Event]) -> List<Stage> {
  events.map(event => @stage_of(event))
}

// Whether the stage of each of `events` is among those that were counted.
pub spec fn Vocabulary.covers(self, event_counts: Map<Stage, Int>, events: [Event]) -> Bool {
  every event in events { event_counts.has(@stage_of(event)) }
}

// How often a run passed each stage, in the order in which the stages began.
pub fn count(passed: [Stage]) -> Map<Stage, Int> {
  claim every stage in passed { result.has(stage) }

  var counts = Map<Stage, Int>()
  for stage in passed { counts.increment(stage) }
  counts
}

fn without_numbers(text: Str) -> Text { masks.apply("#", text).utf8_lossy() }

// An event's possible names, from the widest to the narrowest.
fn names_of(event: Event) -> List<Name> {
  names_for(without_numbers(event.subject), is_message: event.action is :printed)
}

fn names_for(subject: Str, is_message: Bool) -> List<Name> {
  var texts: List<Text> = ["*"]
  if is_message {
    if subject.cut(' ') is (first_word, some(_)) { texts.push("{first_word} *") }
  } else {
    var folder = ""
    parts = subject.split('/').list()
    for part in parts[..parts.size - 1] {
      folder.add("{part}/")
      texts.push("{folder}*")
    }

    if subject[folder.size..].cut_last('.') is (_, some(extension)) {
      texts.push("{folder}*.{extension}")
    }
  }

  texts.push(subject)
  texts.map(text => Name { is_message, text })
}
