// Watches a command until its deadline, and then climbs the ladder while any of its family remains.
import unix { SignalKind }
import ./family { Family }
import ./host { Host }
import ./kin { Kin }
import ./ladder { Ladder, Step }
import ./lineage
import ./member { Member, Signal }
import ./outcome { Outcome, TakenStep, Trigger }
import ./process { Id, Status }

part supervise_look, supervise_wait, supervise_send, supervise_hold, supervise_terms

pub type Linger = Duration where it >= 0s

// What becomes of the processes that the command leaves behind when it ends.
pub data Leftovers { linger: Linger? = none, names_to_spare: List<Text> = [] }

// Returns whether anything remains after this step.
fn take_step(edit family: Family, number: Int, step: Step, edit was_told_to_stop: Bool) -> Bool {
  claim before Host.signal(_, kind) { kind == step.signal or kind is :stop | :cont }
  claim send_step.calls.size == 1 and wait_out_grace.calls.size == 1
  claim before wait_out_grace(_, _, waited, began, _) {
    waited == step and last send_step returned began
  }

  claim result == not family.is_gone()
  claim Host.title never called
  claim if has_spared_nobody(old family) { has_spared_nobody(family) }
  claim is_true_record(old family, family)
  claim keeps_to_kin(old family, family)
  claim honors_sparing(old family, family)

  // While anything remains, the step lasts until the clock has shown the end of its grace period.
  claim if result {
    after send_step(_, _, _) returned began {
      any Host.now() returned now { now >= began + grace_of(step) }
    }
  }

  began = send_step(edit family, number, step)
  wait_out_grace(edit family, number, step, began, edit was_told_to_stop)
}

pub fn run(
  take family: Family,
  deadline: Duration,
  ladder: Ladder,
  leftovers: Leftovers,
) -> Outcome {
  claim never uses Host.signal except [take_step]

  // Nothing is signaled before the deadline, unless the wrapper was told to stop, or the command
  // has ended and its leftovers have had their time.
  claim before take_step(current, _, _, _) {
    Host.sleep returned :interrupted(_)
      or (any Host.now() returned now { now >= deadline })
      or is_true_record(old family, current) and has_lingered(current, leftovers, deadline)
  }

  // The steps are taken in order, and none is skipped or repeated.
  claim before take_step(_, number, step, _) {
    number == take_step.calls.size + 1 and number <= ladder.size and step == ladder[number - 1]
  }

  // The run waits for nothing but the deadline, the steps' grace periods, and those that it holds.
  claim never uses Host.wait_for_stop except [hold]
  claim never uses Host.survey except [hold]
  claim never uses hold except [send_to_all]
  claim never uses Host.sleep except [sleep_until_next_look]
  claim never uses Host.look except [refresh]
  claim never uses sleep_until_next_look except [wait_for_trigger, wait_out_grace]
  claim never uses refresh except [wait_for_trigger, wait_out_grace]
  claim never uses wait_out_grace except [take_step]
  claim before wait_for_trigger(_, until, given, _) {
    until == deadline and given == leftovers and wait_for_trigger never called
  }

  // The run only ends when the family is gone, or the ladder is used up.
  claim result.family.is_gone() or take_step.calls.size == ladder.size

  // Nobody is spared unless a process matched, after the command's end and before the ladder.
  claim never uses Member.spare except [spare_if_matching, Family.spare_descendants]
  claim before Host.title(_) { take_step never called and has_command_ended(old family) }
  claim needs_a_match(old family, result.family, leftovers.names_to_spare)

  claim keeps_to_kin(old family, result.family)
  claim honors_sparing(old family, result.family)

  // What the exit code is worked out from is what the kernel said.
  claim is_true_record(old family, result.family)
  claim if result.trigger?.interrupt() is some(kind) { Host.sleep returned :interrupted(kind) }

  var steps = List<TakenStep>(), was_told_to_stop = false
  trigger = wait_for_trigger(edit family, deadline, leftovers, edit was_told_to_stop)
  if trigger is not none {
    for index, step in ladder {
      invariant is_true_record(old family, family)
      invariant keeps_to_kin(old family, family)
      invariant honors_sparing(old family, family)
      invariant needs_a_match(old family, family, leftovers.names_to_spare)
      invariant if trigger?.cause == :linger { has_lingered(family, leftovers, deadline) }

      number = index + 1
      steps.push(TakenStep { number, step, at: Host.now() })
      if not take_step(edit family, number, step, edit was_told_to_stop) { break }
    }
  }

  Outcome { family, trigger, steps, ended_at: Host.now(), was_told_to_stop }
}
