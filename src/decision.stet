// The writer's answers to what the status lists.
import system
import ./passage { Passage, Refusal }
import ./report
import ./trail { Sighting }
import ./wording { Wording }

pub data Decision { label: Text, answer: Answer }

pub type Answer =
  | choose(place: Text)  // a path as the status lists it, with or without its line number
  | keep
  | confirm

// The command can't be carried out as it was given.
pub data Mistake { message: Text }

pub Mistake is Shown {
  fn text(self) -> LogLine { system.unquoted_line(@message) }
}

pub fn Answer.apply(self, edit passage: Passage, copies: [Sighting]) {
  claim if fails { identical(passage, old passage) }
  claim if succeeds {
    not passage.is_stopped and match self {
      :choose(place) => any seen in copies {
        is_named(seen, place) and passage.agreed == seen.wording
      }
      :keep => passage.agreed == (old passage).agreed
      :confirm => Passage.confirm returned _
    }
  }

  claim if succeeds and self is not :confirm {
    every standing in passage.standings(copies) { standing is :current | :behind }
  }

  {
    match self {
      :choose(place) => passage.choose(copies, wording_at(place, copies))
      :keep => {
        agreed = passage.agreed
          else fail Mistake { message: "no wording has been agreed yet, so one has to be chosen" }
        passage.choose(copies, agreed)
      }
      :confirm => passage.confirm(copies)
    }
  } catch Refusal(refusal) {
    fail Mistake { message: refusal.message }
  }
}

fn wording_at(place: Str, copies: [Sighting]) -> Wording {
  named = copies.filter(seen => is_named(seen, place))
  first = named.first() else fail Mistake { message: "there's no readable copy of it at {place}" }
  if named.any(seen => seen.wording != first.wording) {
    fail Mistake {
      message: "the copies in {place} differ, so name one, as in {report.place(first)}",
    }
  }

  first.wording
}

fn is_named(seen: Sighting, place: Str) -> Bool {
  name = place.trim_prefix("./")
  seen.path == name or report.place(seen) == name
}
