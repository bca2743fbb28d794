// Passages and edits that are built from a test's generated values, so that the test knows which
// lines were really edited.
import ./wordings { Touch }

pub type Writer = Int where 0 <= it < 3

pub type Change = keep | reword | shorten | delete | add_before
pub type Author = first | second | last
pub type Length = Int where 0 <= it < 4

// A line of a passage, and what one of three authors does to it.
pub data Step { length: Length, change: Change, author: Author }
pub type Steps = List<Step> where it.size <= 8

// The passage with the changes of `authors` made. Its lines differ, but share most of their words.
pub fn written_by(steps: [Step], authors: [Author]) -> Text {
  var text = ""
  for at, step in steps {
    tail = " and so on".repeat(step.length)
    text += match if authors.has(step.author) { step.change } else { Change.keep } {
      :keep => "install tool {at}{tail}/"
      :reword => "install tool {at}{tail} now/"
      :shorten => "install {at}/"
      :delete => ""
      :add_before => "install new{at}{tail}/install tool {at}{tail}/"
    }
  }

  text + "done/"
}

// Whether the others only deleted lines that the last author had seen go, and she wrote a line in
// the place of one. That can't be told from rewording it in an old buffer, which is a conflict.
pub fn refills_a_gap(steps: [Step], had_seen: [Author]) -> Bool {
  others = steps.filter(step => step.author is not :last and step.change is not :keep)
  if others.any(step => step.change is not :delete or not had_seen.has(step.author)) {
    return false
  }

  var has_gap = false, has_new_line = false
  for step in steps {
    if step.change is :delete and step.author is not :last { has_gap = true }
    if step.change is :reword | :shorten | :add_before { has_new_line = true }
    if has_gap and has_new_line { return true }
    if step.change is :keep | :add_before { (has_gap, has_new_line) = (false, false) }
  }

  false
}

pub type Touches = List<(Touch, Touch, Touch)> where it.size <= 6

pub type StepId = Int where 0 <= it < 6
pub type StepEdit = add_line | add_flag | delete_cd

// The steps have all but two of their lines in common. Step `edited` has `change` made to it.
pub fn code_steps(ids: [StepId], edited: StepId, change: StepEdit?) -> Text {
  steps = ids.map(id => {
    commands: Text = match if id == edited { change } else { none } {
      none => "cd app/build{id}/make deploy"
      some(:add_line) => "cd app/build{id}/clean/make deploy"
      some(:add_flag) => "cd app/build{id}/make deploy RESET=1"
      some(:delete_cd) => "build{id}/make deploy"
    }

    "Step{id}://```sh/{commands}/```/"
  })

  steps.join("/")
}

pub type Spot = Int where 0 <= it < 8
