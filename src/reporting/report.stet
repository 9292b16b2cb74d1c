// Writes up a shift for the planner.
pub module

import unicode { Align }
import batching/batches { Batch }
import shop/outcome { Outcome }
import shop/timeline { Milliseconds, Timeline }
import shop/wires { Wire }
import ./words { clock_time, describe, wire_name }

pub fn report(outcome: Outcome, batches: [Batch]) -> Text {
  var text = ""
  add_machines(edit text, outcome, batches)
  add_applicator_changes(edit text, outcome)
  add_reels(edit text, outcome)
  add_unsupplied(edit text, outcome)
  add_summary(edit text, outcome, batches)
  text
}

// Beyond the number of batches, each run of idle machines shares a heading.
fn add_machines(edit text: Text, outcome: Outcome, batches: [Batch]) {
  var shown = 0
  for timeline in outcome.timelines {
    if timeline.machine > batches.size and timeline.events.is_empty() { continue }
    add_idle_machines(edit text, shown + 1, timeline.machine - 1)
    add_timeline(edit text, timeline, batches)
    shown = timeline.machine
  }

  if shown < outcome.machines { add_idle_machines(edit text, shown + 1, outcome.machines) }
}

fn add_timeline(edit text: Text, timeline: Timeline, batches: [Batch]) {
  machine = timeline.machine
  if timeline.events.is_empty() { return add_idle_machines(edit text, machine, machine) }

  end = clock_time(timeline.end)
  text.add("Machine {machine}\n")
  for event in timeline.events {
    text.add("  {clock_time(event.at).pad_start(end.size)}  {describe(event.action, batches)}\n")
  }

  text.add("  {end}  finish\n\n")
}

fn add_idle_machines(edit text: Text, first: Int, last: Int) {
  if first > last { return }
  heading = if first == last { "Machine {first}" } else { "Machines {first} to {last}" }
  text.add("{heading}\n  idle\n\n")
}

fn add_applicator_changes(edit text: Text, outcome: Outcome) {
  var changes = List<(Milliseconds, List<Text>)>()
  for timeline in outcome.timelines {
    for event in timeline.events {
      :change_applicator(change) = event.action else continue
      from = change.from else "-"
      changes.push(
        (event.at, [clock_time(event.at), "{timeline.machine}", "{change.end}", from, change.to])
      )
    }
  }

  changes.sort_by(((at, _)) => at)
  header: List<Text> = ["time", "machine", "end", "from", "to"]
  add_table(edit text, "Applicator changes", header, changes.map(((_, row)) => row), [
    :right,
    :right,
  ])
}

fn add_reels(edit text: Text, outcome: Outcome) {
  rows = outcome.reels.map(reel => {
    names: List<Text> = [reel.name, reel.stock.color, reel.stock.gauge]
    names + [reel.start, reel.in_cuts, reel.in_lead_ins, reel.remaining].map(length => "{length}")
  })

  header: List<Text> = ["reel", "color", "gauge", "start", "cuts", "lead-ins", "leftover"]
  alignments: List<Align> = [:left, :left, :left, :right, :right, :right, :right]
  add_table(edit text, "Reels (mm)", header, rows, alignments)
}

fn add_unsupplied(edit text: Text, outcome: Outcome) {
  stocked = Set.of(outcome.reels.map(reel => reel.stock))
  var missing = List<(Wire, Text)>()
  for wire in take outcome.skipped() {
    why = if stocked.has(wire.stock) { "no reel has enough left" } else { "not in the rack" }
    missing.push((wire, why))
  }

  for shortage in outcome.shortages {
    for wire in shortage.wires {
      missing.push((wire, "too few of applicator {shortage.applicator}"))
    }
  }

  missing.sort_by(((wire, _)) => (wire.order[..], wire.number))
  rows = missing.map(((wire, why)) => {
    row: List<Text> = [wire_name(wire), wire.stock.color, wire.stock.gauge, "{wire.length}", why]
    row
  })

  header: List<Text> = ["wire", "color", "gauge", "mm", "why"]
  add_table(edit text, "Not supplied", header, rows, [:left, :left, :left, :right])
}

fn add_summary(edit text: Text, outcome: Outcome, batches: [Batch]) {
  cut = outcome.timelines.sum(
    timeline => timeline.events.count(event => event.action is :cut(_, _))
  )
  ordered = batches.sum(batch => batch.wires.size).with_noun("wire", "wires")
  batch_count = batches.size.with_noun("batch", "batches")
  end = outcome.timelines.map(timeline => timeline.end).max() else 0
  text.add("Cut {cut.with_commas()} of {ordered} in {batch_count}, in {clock_time(end)}.\n")
}

fn add_table(
  edit text: Text,
  title: Str,
  take header: List<Text>,
  take rows: List<List<Text>>,
  alignments: [Align],
) {
  text.add("{title}\n")
  if rows.is_empty() { return text.add("  none\n\n") }

  rows.insert(0, header)
  for line in unicode.format_table(rows, alignments).lines() { text.add("  {line}\n") }
  text.add("\n")
}
