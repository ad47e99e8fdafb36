// Words the findings for the auditor.
import printf
import ./audit { Audit }
import ./color { blue, green, red }
import ./contrast { ratio_text }
import ./findings { Findings }
import ./measure { Reading }
import ./need { Need }
import ./overlay { Fix }
import ./screen { Screen }
import ./stepped { InSteps }
import ./word { Word }

// `needs` has one for each screen that the audit lists. `saved` has the names of the pictures that
// were written, and `stale` has those of the others in their folder.
pub fn report(
  audit: Audit,
  findings: Findings,
  needs: [Need],
  saved: [Text],
  stale: [Text],
) -> Text {
  var text = ""
  for s, screen in audit.screens {
    readings = findings.readings.chunk(s, audit.backgrounds.size)
    for i, background in audit.backgrounds {
      text.add(background_lines(screen.title(background), screen.words, readings[i]))
    }
  }

  if not findings.is_readable and not needs.is_empty() {
    text.add("\n")
    for s, need in needs { text.add(need_line(audit, audit.screens[s], need)) }
  }

  text.add("\n{verdict(findings)}")
  if findings.in_steps is some(in_steps) { text.add("{steps_sentence(in_steps)}\n") }
  if not saved.is_empty() or not stale.is_empty() { text.add("\n") }
  for name in saved { text.add("Saved {name}\n") }
  for name in stale {
    text.add("Not from this run: {printf.replace_control_chars(name)}\n")
  }

  text
}

fn need_line(audit: Audit, screen: Screen, need: Need) -> Text {
  name = screen.device?.name else panic("a screen that's listed has a name")
  match need {
    :nothing => "{name} alone needs no overlay.\n"
    :impossible => "{name} alone has no overlay that works.\n"
    :overlay(fix, set_by, in_steps) => {
      word = printf.replace_control_chars(screen.words[set_by.word].text)
      background = printf.replace_control_chars(audit.backgrounds[set_by.background].name)
      ending = if in_steps is some(given) { " {steps_sentence(given)}" } else { "" }
      "{name} alone needs {hex(fix)} ({percent(fix.opacity)}), set by \"{word}\" on {background}.{ending}\n"
    }
  }
}

fn verdict(findings: Findings) -> Text {
  if findings.is_readable { return "Every word passes on every background.\n" }
  var text = "Faintest dark overlay:  {overlay_text(findings.dark)}\n"
  text.add("Faintest light overlay: {overlay_text(findings.light)}\n")
  fix = findings.proposal()
    else return text + "No one overlay fixes every word. Change a text color, or move a word.\n"

  text
    + "Proposed: put {hex(fix)} under the text. Measured again, every word passes (lowest {ratio_text(fix.lowest)}:1).\n"
}

fn steps_sentence(in_steps: InSteps) -> Text {
  start = "In steps of {in_steps.step}%"
  overlay = in_steps.overlay else return "{start}: none works."
  tint = overlay.shade.tint
  "{start}: rgb({red(tint)} {green(tint)} {blue(tint)} / {overlay.percent}%)."
}

fn background_lines(background: Str, words: [Word], readings: [Reading]) -> Text {
  name = printf.replace_control_chars(background)
  failures = readings.count(reading => reading.failing > 0)
  if failures == 0 {
    return "{name}: every word passes (lowest {lowest(readings)})\n"
  }

  var text = "{name}: {failures} of {words.size.with_noun("word", "words")} {if failures == 1 { "fails" } else { "fail" }}\n"
  for i, word in words {
    reading = readings[i]
    if reading.failing == 0 { continue }
    (x, y) = word.mask.position(reading.worst_at)
    text.add(
      "  \"{printf.replace_control_chars(word.text)}\" is under {ratio_text(word.required)}:1"
    )
    text.add(
      " at {reading.failing.with_commas()} of {word.mask.coverage.size.with_commas()} pixels,"
    )
    text.add(" down to {ratio_text(reading.worst)}:1 at ({x}, {y})\n")
  }

  text
}

fn lowest(readings: [Reading]) -> Text {
  worst = readings.map(reading => reading.worst).min() else panic("an audit has words")
  "{ratio_text(worst)}:1"
}

fn overlay_text(found: Fix?) -> Text {
  fix = found else return "none works"
  "{hex(fix)}, opacity {fix.opacity}/255 ({percent(fix.opacity)})"
}

fn hex(fix: Fix) -> Text { "#{Int(fix.color()).hex(8)}" }

// Rounds up, so that whoever types it in gets the same opacity, whether their tool rounds or
// truncates.
fn percent(opacity: u8) -> Text {
  tenths = (Int(opacity) * 1000).ceil_div(255)
  "{tenths / 10}.{tenths % 10}%"
}
