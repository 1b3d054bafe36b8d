// Watches a command until its deadline, and then climbs the ladder while any of its family remains.
import unix { SignalKind }
import ./family { Family }
import ./host { Host }
import ./kin { Kin }
import ./ladder { Ladder, Step }
import ./member { Member, Signal }
import ./outcome { Outcome, TakenStep, Trigger }
import ./process { Id, Status }
import ./signal_order

part supervise_look, supervise_wait, supervise_send, supervise_hold, supervise_terms

pub type Linger = Duration where it >= 0s

// What becomes of the processes that the command leaves behind when it ends.
pub data Leftovers { linger: Linger? = none, names_to_spare: List<Text> = [] }

// What a run has learned so far.
type Watch { family: Family, was_told_to_stop: Bool = false }

// Returns whether anything remains after this step.
fn Watch.take_step(edit self, number: Int, step: Step) -> Bool {
  claim before Host.signal(_, kind) { kind == step.signal or kind is :stop | :cont }
  claim send_step.calls.size == 1 and Watch.wait_out_grace.calls.size == 1
  claim before Watch.wait_out_grace(_, _, waited, began) {
    waited == step and last send_step returned began
  }

  claim result == not @family.is_gone()
  claim Host.title never called
  claim if has_spared_nobody(old @family) { has_spared_nobody(@family) }
  claim is_true_record(old @family, @family)
  claim keeps_to_kin(old @family, @family)
  claim honors_sparing(old @family, @family)

  // While anything remains, the step lasts until the clock has shown the end of its grace period.
  claim if result {
    after send_step(_, _, _) returned began {
      any Host.now() returned now { now >= began + grace_of(step) }
    }
  }

  began = send_step(edit @family, number, step)
  @wait_out_grace(number, step, began)
}

pub fn run(
  take family: Family,
  deadline: Duration,
  ladder: Ladder,
  leftovers: Leftovers,
) -> Outcome {
  claim never uses Host.signal except [Watch.take_step]

  // Nothing is signaled before the deadline, unless the wrapper was told to stop, or the command
  // has ended and its leftovers have had their time.
  claim before Watch.take_step(current, _, _) {
    Host.sleep returned :interrupted(_)
      or (any Host.now() returned now { now >= deadline })
      or is_true_record(old family, current.family)
        and has_lingered(current.family, leftovers, deadline)
  }

  // The steps are taken in order, and none is skipped or repeated.
  claim before Watch.take_step(_, number, step) {
    number == Watch.take_step.calls.size + 1
      and number <= ladder.size
      and step == ladder[number - 1]
  }

  // The run waits for nothing but the deadline, the steps' grace periods, and those that it holds.
  claim never uses Host.wait_for_stop except [hold]
  claim never uses Host.survey except [hold]
  claim never uses hold except [send_to_all]
  claim never uses Host.sleep except [Watch.sleep]
  claim never uses Host.look except [refresh]
  claim never uses Watch.sleep except [Watch.wait_for_trigger, Watch.wait_out_grace]
  claim never uses refresh except [Watch.wait_for_trigger, Watch.wait_out_grace]
  claim never uses Watch.wait_out_grace except [Watch.take_step]
  claim before Watch.wait_for_trigger(_, until, given) {
    until == deadline and given == leftovers and Watch.wait_for_trigger never called
  }

  // The run only ends when the family is gone, or the ladder is used up.
  claim result.family.is_gone() or Watch.take_step.calls.size == ladder.size

  // Nobody is spared unless a process matched, after the command's end and before the ladder.
  claim never uses Member.spare except [spare_if_matching, Family.spare_descendants]
  claim before Host.title(_) {
    Watch.take_step never called and has_command_ended(old family)
  }

  claim needs_a_match(old family, result.family, leftovers.names_to_spare)

  claim keeps_to_kin(old family, result.family)
  claim honors_sparing(old family, result.family)

  // What the exit code is worked out from is what the kernel said.
  claim is_true_record(old family, result.family)
  claim if result.trigger?.interrupt() is some(kind) { Host.sleep returned :interrupted(kind) }

  var watch = Watch { family }, steps = List<TakenStep>()
  trigger = watch.wait_for_trigger(deadline, leftovers)
  if trigger is not none {
    for index, step in ladder {
      invariant is_true_record(old family, watch.family)
      invariant keeps_to_kin(old family, watch.family)
      invariant honors_sparing(old family, watch.family)
      invariant needs_a_match(old family, watch.family, leftovers.names_to_spare)
      invariant if trigger?.cause == :linger { has_lingered(watch.family, leftovers, deadline) }

      number = index + 1
      steps.push(TakenStep { number, step, at: Host.now() })
      if not watch.take_step(number, step) { break }
    }
  }

  Outcome {
    family: watch.family,
    trigger,
    steps,
    ended_at: Host.now(),
    was_told_to_stop: watch.was_told_to_stop,
  }
}
