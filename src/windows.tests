// Compares a cue that has windows with a slow model, which writes each timing out as a cue of its
// own, and checks all of it. Cues with no window are compared with a model in verdict.tests.
import ./cue { Cue }
import ./dial { Dial }
import ./findings
import ./handover
import ./platform { Platform }
import ./scenes { Joint, Plan, Rate, Rig }
import ./strain
import ./strength { Step, Suggestion }
import ./verdict

// Has each window's delay in each timing, in the order that settles a tie.
fn Plan.choices(self) -> List<List<Int>> {
  var choices: List<List<Int>> = [[]]
  for (_, slack) in @windows() {
    choices = choices.flat_map(earlier => List.filled_by(slack + 1, delay => earlier + [delay]))
  }

  choices
}

fn Plan.written_out(self, choice: [Int], rate: Rate) -> Cue {
  var cue = @scene.cue(rate)
  for at, edit layer in cue.layers {
    window = @window_of(at) else continue
    layer.start = rate.seconds(@scene.scripts[at].start + 2 * choice[window])
  }

  Cue { ..cue, layers: handover.mark(cue.layers, rate.tick_hz) }
}

fn is_sound(platform: Platform, cue: Cue) -> Bool { findings.find(platform, cue).is_empty() }

fn Plan.highest_passing(self, rig: Rig, dial: Dial, step: Step = 1) -> Suggestion? {
  cues = @choices().map(choice => @written_out(choice, rig.rate))
  setting = if dial is :layer(at) { @scene.scripts[at].strength } else { @scene.strength }
  for steps in reverse 1..=(setting - 1) / step {
    strength = steps * step
    if cues.all(cue => is_sound(rig.platform(), dial.turned_to(strength, copy cue))) {
      return Suggestion { dial, strength }
    }
  }

  none
}

// Most drawn cues pass or fail whatever their timing, so this also gives one with a handover, and
// turns each to just above a strength that passes.
fn variant_of(drawn: Plan, joint: Joint, rig: Rig) -> Plan {
  var plan = Plan { ..drawn, scene: each(drawn.scene, drawn.scene.joined(joint)) }
  if each(false, true) {
    plan.scene.strength = 100
    plan.scene.strength = (plan.highest_passing(rig, :whole_cue)?.strength else 0) + 1
  }

  plan
}

test "the verdict, the worst timing and the failing starts match the model's" (
  rig: Rig,
  drawn: Plan,
  joint: Joint,
) {
  set_time_limit(120s)
  (platform, plan) = (rig.platform(), variant_of(drawn, joint, rig))
  outcome = verdict.check(platform, plan.cue(rig.rate))

  choices = plan.choices()
  cues = choices.map(choice => plan.written_out(choice, rig.rate))
  failing = choices.filter(choice => not is_sound(platform, plan.written_out(choice, rig.rate)))
  shares = cues.map(cue => strain.find_worst(platform, cue)?.share else 0.0)
  worst =
    shares.find_where(share => shares.all(other => other <= share)) else panic("one is largest")
  expect outcome.passes() == failing.is_empty()
  expect outcome.findings == findings.find(platform, cues[worst])
  expect outcome.worst == strain.find_worst(platform, cues[worst])

  expect (outcome.survey is none) == plan.windows().is_empty()
  survey = outcome.survey else return
  expect (survey.checked, survey.failed, survey.worst_timing) == (choices.size, failing.size, worst)
  for at, spans in survey.failing_starts {
    listed = spans.flat_map(span => List.filled_by(span.last - span.first + 1, n => span.first + n))
    expect listed == Set.of(failing.map(choice => choice[at])).keys().sorted()
  }
}

test "the suggestions match the model's" (rig: Rig, drawn: Plan, joint: Joint, coarse: Step) {
  set_time_limit(120s)
  (platform, plan) = (rig.platform(), variant_of(drawn, joint, rig))
  step = each(1, coarse)
  outcome = verdict.check(platform, plan.cue(rig.rate), step)

  var expected = List<Suggestion>()
  if not plan.choices().all(choice => is_sound(platform, plan.written_out(choice, rig.rate))) {
    if plan.highest_passing(rig, :whole_cue, step) is some(found) { expected.push(found) }
    if plan.scene.scripts.size > 1 or expected.is_empty() {
      for at in 0..plan.scene.scripts.size {
        if plan.highest_passing(rig, :layer(at), step) is some(found) { expected.push(found) }
      }
    }
  }

  expect outcome.suggestions == expected
}
