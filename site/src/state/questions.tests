import json
import test_tabs { BrowserTab }
import ../rules/helpers as logs { break_shift, kept_of, night_shift, vacuum_shift }
import ../rules/layout { Line }
import ../rules/work { Work }
import ../views/helpers { break_label, open_history, paste, store_work, tag_field }

with test_tabs

// Each question that can be asked while no shift is open, and the button that agrees to it.
table Question       | accept: Str {
  replace_line       | "Use the example line"
  clear_for_sample   | "Clear them"
  clear_for_log      | "Clear them"
  clear_for_reopen   | "Clear them"
  replace_newer_line | "Replace it"
  replace_newer_log  | "Replace it"
  remove             | "Remove it"
}

const robot_line = Line { ..layout.example, palletizer: "ROBOT" }

fn answered(log: Str, line: Line) -> Work {
  Work { log, line, stoppages: kept_of(log, date: "2026-12-28").stoppages() }
}

// break_shift is kept. For most of these, a new tag has closed night_shift, which has answers.
fn open_asking(question: Question) -> BrowserTab {
  tab = open_history([kept_of(break_shift)])
  store_work(tab, answered(night_shift, robot_line))
  if question is not :clear_for_reopen | :remove { tab.click("Paste a log") }
  match question {
    :replace_line => {
      store_work(tab, Work { line: robot_line })
      tab.click("Try a sample shift")
    }
    :clear_for_sample => tab.click("Try a sample shift")
    :clear_for_log => paste(tab, "08:00 ROBOT STOP\n08:05 ROBOT RUN")
    :clear_for_reopen => tab.click("Reopen {break_label}")
    :replace_newer_line => {
      tab.click("Line setup")
      store_work(tab, Work { line: layout.example })
      tab.type(tag_field, "PAL")
      tab.type("Name of machine 1", "Rinser")
      tab.click("Save the line")
    }
    :replace_newer_log => {
      store_work(tab, answered(night_shift, layout.example))
      tab.click("Edit log")
      store_work(tab, Work { line: layout.example })
      tab.click("Update the queue")
    }
    :remove => tab.click("Remove {break_label}")
  }

  tab
}

// What another tab may do meanwhile. This one hears of it late if it has been in the background.
type Opening = reopened | pasted_unheard | pasted_and_closed

test "no answer to a question that was asked with no shift open touches one that's been opened since" {
  set_time_limit(300s)
  (question, opening) = (each(Question.all), each(Opening.all))
  opened = match opening {
    :reopened => Work {
      ..answered(break_shift, layout.example),
      id: kept_of(break_shift).id,
      plant_line: layout.example,
    }
    :pasted_unheard => answered(vacuum_shift, layout.example)
    :pasted_and_closed => answered(vacuum_shift, robot_line)
  }

  tab = open_asking(question)
  store_work(tab, opened, is_heard: opening != :pasted_unheard)
  tab.click(question.accept)
  expect tab.count("Use the example line") == 0
  expect tab.stored(:local, "palletizer") == json.encode(opened)
  is_removed = question == :remove and opening != :reopened
  expect (tab.stored_file("palletizer-kept/2026-12-28-21600") is none) == is_removed
}
