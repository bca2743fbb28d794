// The writer's answers to what the status lists.
import system
import ./clashes { Place }
import ./passage { Passage, Refusal, is_without }
import ./report
import ./trail { Sighting }
import ./wording { Wording }

pub data Decision { label: Text, answer: Answer }

pub type Answer =
  | choose(name: Text)  // a path as the status lists it, with or without its line number
  | keep
  | confirm
  | resolve(answers: List<Text>)  // for each clash, `agreed` or names, joined by commas

// The command can't be carried out as it was given.
pub data Mistake { message: Text }

pub Mistake is Shown {
  fn text(self) -> LogLine { system.unquoted_line(@message) }
}

pub fn Answer.apply(self, edit passage: Passage, copies: [Sighting]) {
  claim if fails { identical(passage, old passage) }
  claim if succeeds {
    not passage.is_stopped and match self {
      :choose(name) => any seen in copies {
        is_named(seen, name) and passage.agreed == seen.wording
      }
      :keep => passage.agreed == (old passage).agreed
      :confirm => Passage.confirm returned _
      :resolve(answers) => (old passage).is_stopped
        and any Passage.resolve(_, _, given) returned _ {
          are_as_named(given, answers, (old passage).clashes(copies), copies)
        }
    }
  }

  claim if succeeds and self is :choose(_) | :keep {
    every standing in passage.standings(copies) { standing is :current | :behind }
  }

  {
    match self {
      :choose(name) => passage.choose(copies, wording_named(name, copies))
      :keep => {
        agreed = passage.agreed
          else fail Mistake { message: "no wording has been agreed yet, so one has to be chosen" }
        passage.choose(copies, agreed)
      }
      :confirm => passage.confirm(copies)
      :resolve(answers) => {
        if not passage.is_stopped {
          fail Mistake { message: "it isn't stopped by conflicting edits" }
        }

        passage.resolve(copies, answered(answers, passage.clashes(copies), copies))
      }
    }
  } catch Refusal(refusal) {
    fail Mistake { message: refusal.message }
  }
}

// Forgets all of the wordings that have these numbers in the history, or none of them.
pub fn forget(edit passage: Passage, numbers: [Int], copies: [Sighting]) {
  spec was = (old passage).listed()

  // It's accepted exactly when each is in the history, isn't agreed and isn't in a copy.
  claim succeeds
    == (not numbers.is_empty() and every number in numbers {
      was.get(number - 1) is some(some(wording))
        and (old passage).agreed != wording
        and every seen in copies { seen.wording != wording }
    })

  claim if succeeds { is_without(passage.listed(), was, numbers) }
  claim if fails { identical(passage, old passage) }

  if numbers.is_empty() {
    fail Mistake { message: "give the number of each wording to forget" }
  }

  listed = passage.listed()
  var named = Map<Wording, Int>()
  for done, number in numbers {
    invariant every wording: Wording {
      named.has(wording) == any other in numbers[..done] { listed.get(other - 1) == some(wording) }
    }

    if not (1 <= number <= listed.size) {
      fail Mistake { message: "there's no wording {number} in its history" }
    }

    wording = listed[number - 1]
      else fail Mistake { message: "wording {number} is already forgotten" }
    if passage.agreed == wording {
      fail Mistake { message: "wording {number} is the agreed one" }
    }

    named[wording] = number
  }

  in_use =
    copies.filter_map(seen => "{report.copy_name(seen)} has wording {try named.get(seen.wording)}")
  if not in_use.is_empty() {
    fail Mistake { message: "a copy has to be changed first: {in_use.join(", ")}" }
  }

  passage.forget(numbers)
}

fn wording_named(name: Str, copies: [Sighting]) -> Wording {
  named = copies.filter(seen => is_named(seen, name))
  first = named.first() else fail Mistake { message: "there's no readable copy of it at {name}" }
  if named.any(seen => seen.wording != first.wording) {
    fail Mistake {
      message: "the copies in {name} differ, so name one, as in {report.copy_name(first)}",
    }
  }

  first.wording
}

// What goes at each clash.
fn answered(answers: [Text], found: [Place], copies: [Sighting]) -> List<Wording> {
  claim if succeeds { are_as_named(result, answers, found, copies) }

  if answers.size != found.size {
    how = if answers.size > found.size { "many" } else { "few" }
    count = found.size.with_noun("clash", "clashes")
    fail Mistake { message: "there are too {how} answers, since it has {count}" }
  }

  var wordings = List<Wording>()
  for index, answer in answers {
    invariant are_as_named(wordings, answers[..index], found[..index], copies)

    wordings.push(versions_named(names_in(answer, copies), found[index], index + 1).join(""))
  }

  wordings
}

spec fn are_as_named(
  wordings: [Wording],
  answers: [Text],
  found: [Place],
  copies: [Sighting],
) -> Bool {
  wordings.size == found.size and answers.size == found.size and every at in 0..found.size {
    wordings[at] == each_once(names_in(answers[at], copies), found[at]).join("")
  }
}

// The versions that `names` stand for, in that order and each once.
spec fn each_once(names: [Str], clash: Place) -> [Wording] {
  last = names.last() else return []
  earlier = each_once(names[..names.size - 1], clash)
  named = clash.versions.first_where(seen => is_named(seen, last))?.wording else []
  version = if last == "agreed" { clash.agreed } else { named }
  if earlier.has(version) { earlier } else { earlier + [version] }
}

fn versions_named(names: [Str], clash: Place, number: Int) -> List<Wording> {
  claim if succeeds { result == each_once(names, clash) }

  var versions = List<Wording>()
  for done, name in names {
    invariant versions == each_once(names[..done], clash)

    versions.push_unique(version_named(name, clash, number))
  }

  versions
}

// A file's name may have a comma in it.
fn names_in(answer: Str, copies: [Sighting]) -> List<Str> {
  from answer

  if copies.any(seen => is_named(seen, answer)) { [answer] } else { answer.split(',').list() }
}

fn version_named(name: Str, clash: Place, number: Int) -> Wording {
  // It's accepted only if it stands for one version of this clash.
  claim if name == "agreed" {
    succeeds and result == clash.agreed
  } else if succeeds {
    (any seen in clash.versions { is_named(seen, name) })
      and every seen in clash.versions { not is_named(seen, name) or seen.wording == result }
  }

  if name == "agreed" { return clash.agreed }
  if name.is_empty() {
    fail Mistake { message: "a name is missing from the answer to clash {number}" }
  }

  named = clash.versions.filter(seen => is_named(seen, name))
  first = named.first() else fail Mistake { message: "{name} isn't listed in clash {number}" }
  if named.any(seen => seen.wording != first.wording) {
    fail Mistake {
      message: "{name} has several versions in clash {number}, so name one, as in {report.copy_name(first)}",
    }
  }

  first.wording
}

fn is_named(seen: Sighting, given: Str) -> Bool {
  name = given.trim_prefix("./")
  seen.path == name or report.copy_name(seen) == name
}
