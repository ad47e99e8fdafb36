// Words the findings for the auditor.
import printf
import ./audit { Audit }
import ./color { blue, green, red }
import ./contrast { ratio_text }
import ./entry { Entry }
import ./findings { Findings }
import ./measure { Reading }
import ./overlay { Fix }
import ./screen { Screen }
import ./step_choice { StepChoice }
import ./surveying { ScreenNeed }
import ./word { Word }

// `saved` has the names of the pictures that were written, and `stale` has those of the others in
// their folder.
pub fn report(
  audit: Audit,
  findings: Findings,
  needs: [ScreenNeed],
  saved: [Text],
  stale: [Text],
) -> Text {
  var text = reading_lines(audit, findings)
  if not findings.is_readable {
    add_paragraph(edit text, needs.map(each => need_line(each, audit.backgrounds)).join(""))
  }

  add_paragraph(edit text, verdict(findings))
  if findings.in_steps is some(in_steps) { text.add("{steps_sentence(in_steps)}\n") }
  add_paragraph(edit text, file_lines(saved, stale))
  text
}

fn add_paragraph(edit text: Text, lines: Str) {
  if not lines.is_empty() { text.add("\n{lines}") }
}

fn reading_lines(audit: Audit, findings: Findings) -> Text {
  var text = ""
  for n, layout in audit.layouts() {
    readings = findings.readings.chunk(n, audit.backgrounds.size)
    where_shown = if layout.screen_name is some(name) { " on {name}" } else { "" }
    for i, background in audit.backgrounds {
      text.add(background_lines(background.name + where_shown, layout.words, readings[i]))
    }
  }

  text
}

fn file_lines(saved: [Text], stale: [Text]) -> Text {
  var text = ""
  for name in saved { text.add("Saved {name}\n") }
  for name in stale {
    text.add("Not from this run: {printf.replace_control_chars(name)}\n")
  }

  text
}

fn need_line(alone: ScreenNeed, backgrounds: [Entry]) -> Text {
  Screen { name, words, .. } = alone.screen
  match alone.need {
    :nothing => "{name} alone needs no overlay.\n"
    :impossible => "{name} alone has no overlay that works.\n"
    :overlay(fix, set_by, in_steps) => {
      word = printf.replace_control_chars(words[set_by.word].text)
      background = printf.replace_control_chars(backgrounds[set_by.background].name)
      ending = if in_steps is some(given) { " {steps_sentence(given)}" } else { "" }
      "{name} alone needs {hex(fix)} ({percent(fix.opacity)}), set by \"{word}\" on {background}.{ending}\n"
    }
  }
}

fn verdict(findings: Findings) -> Text {
  if findings.is_readable { return "Every word passes on every background.\n" }
  var text = "Faintest dark overlay:  {overlay_text(findings.dark)}\n"
  text.add("Faintest light overlay: {overlay_text(findings.light)}\n")
  fix = findings.proposal()
    else return text + "No one overlay fixes every word. Change a text color, or move a word.\n"

  text
    + "Proposed: put {hex(fix)} under the text. Measured again, every word passes (lowest {ratio_text(fix.lowest)}:1).\n"
}

fn steps_sentence(in_steps: StepChoice) -> Text {
  start = "In steps of {in_steps.step}%"
  overlay = in_steps.overlay else return "{start}: none works."
  tint = overlay.shade.tint
  "{start}: rgb({red(tint)} {green(tint)} {blue(tint)} / {overlay.percent}%)."
}

fn background_lines(background: Str, words: [Word], readings: [Reading]) -> Text {
  name = printf.replace_control_chars(background)
  failures = readings.count(reading => reading.failing > 0)
  if failures == 0 {
    return "{name}: every word passes (lowest {lowest(readings)})\n"
  }

  var text = "{name}: {failures} of {words.size.with_noun("word", "words")} {if failures == 1 { "fails" } else { "fail" }}\n"
  for i, word in words {
    reading = readings[i]
    if reading.failing == 0 { continue }
    (x, y) = word.mask.position(reading.worst_at)
    text.add(
      "  \"{printf.replace_control_chars(word.text)}\" is under {ratio_text(word.required)}:1"
    )
    text.add(
      " at {reading.failing.with_commas()} of {word.mask.coverage.size.with_commas()} pixels,"
    )
    text.add(" down to {ratio_text(reading.worst)}:1 at ({x}, {y})\n")
  }

  text
}

fn lowest(readings: [Reading]) -> Text {
  worst = readings.map(reading => reading.worst).min() else panic("an audit has words")
  "{ratio_text(worst)}:1"
}

fn overlay_text(found: Fix?) -> Text {
  fix = found else return "none works"
  "{hex(fix)}, opacity {fix.opacity}/255 ({percent(fix.opacity)})"
}

fn hex(fix: Fix) -> Text { "#{Int(fix.color()).hex(8)}" }

// Rounds up, so that whoever types it in gets the same opacity, whether their tool rounds or
// truncates.
fn percent(opacity: u8) -> Text {
  tenths = (Int(opacity) * 1000).ceil_div(255)
  "{tenths / 10}.{tenths % 10}%"
}
