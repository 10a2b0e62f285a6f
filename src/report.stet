// The nightly breakdown that each owner receives.
import io
import zone { Zone }
import ./air { Spell }
import ./breakdown { Breakdown }
import ./night { Night }
import ./words

const bar_width = 25

// Returns each owner once, in the order of the ranch file.
pub fn owners(night: Night) -> List<Text> {
  Set.of(night.telescopes.map(telescope => Text(telescope.mount.owner))).keys()
}

// `errors` says, for each mount, why its log couldn't be read.
pub fn for_owner(owner: Str, night: Night, errors: [Text?], local: Zone) -> Text {
  var lines: List<Text> = ["{night.name}: the night's breakdown for {owner}"]
  if night.span() is some((first, last)) {
    lines.push("{local.format("%a %-d %b %Y %H:%M", first)} to {local.format("%a %H:%M %Z", last)}")
  }

  for mount, telescope in night.telescopes {
    if telescope.mount.owner != owner { continue }
    lines.push("")
    lines.append(minutes_section(telescope.mount.name, Breakdown.of(night.verdicts[mount])))
    for spell in night.spells(mount) { lines.push(spell_line(spell, local)) }
    if errors[mount] is some(error) { lines.push("  Warning: can't read the log: {error}") }
    for warning in words.warnings(telescope, local) { lines.push("  Warning: {warning}") }
    lines.append(fit_section(night, mount))
    lines.append(losses_section(night, mount, local))
  }

  lines.join("\n") + "\n"
}

fn minutes_section(name: Str, breakdown: Breakdown) -> List<Text> {
  total = breakdown.total()
  if total == 0 { return ["{name}: no exposures"] }

  rows = breakdown.tenths()
  open = words.minutes(rows.sum(row => row.1))
  var lines: List<Text> = ["{name}: {words.minutes(rows[0].1)} usable minutes of {open} exposed"]
  for (outcome, tenths) in rows {
    bar = "█".repeat((breakdown.time(outcome) * bar_width).ceil_div(total))
    lines.push(
      "  {outcome.title.pad_end(20)}{words.minutes(tenths).pad_start(6)} min  {bar}".trim_end()
    )
  }

  lines.push(match breakdown.worst_fault() {
    none => "  No exposure was found to be spoiled."
    some(:gears) => "  Gears seem to have cost the most."
    some(:alignment) => "  Alignment seems to have cost the most."
    some(:weather) => "  Weather seems to have cost the most."
    some(:unexplained) => "  The largest loss has no clear cause."
  })

  lines
}

fn spell_line(spell: Spell, local: Zone) -> Text {
  (start, end) = (local.format("%H:%M", spell.start), local.format("%H:%M", spell.end))
  "  Rough air from {start} to {end}, flutter up to {words.arcseconds(spell.flutter)}"
}

fn fit_section(night: Night, mount: Size) -> List<Text> {
  telescope = night.telescopes[mount]
  fit = telescope.latest_fit() else return []
  var lines: List<Text> = ["", "  At the last reading:"]
  for index, gear in telescope.mount.gears {
    lines.push("    {gear.name} ({gear.period} s): {words.wave(fit.waves[index])}")
  }

  lines + ["    drift: {words.drift(fit)}"]
}

fn losses_section(night: Night, mount: Size, local: Zone) -> List<Text> {
  var lines = List<Text>()
  for index, verdict in night.verdicts[mount] {
    if breakdown.outcome_of(verdict) is :usable { continue }
    start = local.format("%H:%M:%S", verdict.exposure.start)
    length = words.stopwatch(verdict.exposure.length())
    smear: Text = if verdict.cause is none {
      ""
    } else {
      words.arcseconds(verdict.judgment.shape.smear)
    }

    reason = words.verdict(night.telescopes[mount].mount, verdict)
    lines.push(
      "    {"#{index + 1}".pad_end(5)} {start} {length.pad_start(6)} {smear.pad_start(7)}  {reason}"
    )
  }

  if lines.is_empty() { return [] }
  ["", "  Exposures that aren't counted as usable, with their length and smear:"] + lines
}

// Writes OWNER.txt for each owner, in reports/ in the night's folder.
pub fn save_all(folder: Path, night: Night, errors: [Text?], local: Zone) {
  io.make_folders("{folder}/reports")
  for owner in owners(night) {
    io.save("{folder}/reports/{owner}.txt", for_owner(owner, night, errors, local))
  }
}
