// Checks a case's records against each other, before anything is worked out from them.
import ./builders
import ./faults { Fault, are_faults_of, faults_of, refuse_misdated_repairs }
import ./milestones { Milestone, are_milestones_of, milestones_of }
import ./network { Network }
import ./payments
import ./promises
import ./records { Case }
import ./rules
import ./upkeep { Upkeep, has_duplicates_of, is_upkeep_of, upkeep_of }

// The records in the form that the calculation uses, with numbers in place of the map's ids.
pub data Checked {
  network: Network,
  faults: List<Fault>,
  milestones: List<Milestone>,
  upkeep: List<Upkeep>,
}

// The order of these checks decides which Problem is named, if a case has several.
pub fn Checked.of(case: Case) -> Checked {
  claim if succeeds { result.is_of(case) }
  claim if succeeds { promises.are_entered_once(case.payments) }
  claim if succeeds { promises.has_no_misdated_repair(case.findings, case.map) }
  claim if succeeds { promises.are_builders_in_order(case) }

  payments.validate(case.payments)
  network = Network.of(case.map, case.as_of)
  faults = faults_of(case, network)
  milestones = milestones_of(case, network)
  upkeep = upkeep_of(case.payments.upkeep, network, case.as_of)
  builders.validate(case)
  refuse_misdated_repairs(case.findings, network, proof_only(case.map))
  Checked { network, faults, milestones, upkeep }
}

pub spec fn Checked.is_of(self, case: Case) -> Bool {
  @network.is_of(case.map, case.as_of)
    and are_faults_of(@faults, case, @network)
    and are_milestones_of(@milestones, case)
    and @milestones.sum(each => each.paid.units)
      == rules.paid_for_milestones(case.payments.milestones, case.as_of)
    and is_upkeep_of(@upkeep, case.payments.upkeep, @network, case.as_of)
    and has_duplicates_of(@upkeep, case.payments.upkeep)
    and @upkeep.sum(each => each.payment.amount.units)
      == rules.paid_for_upkeep(case.payments.upkeep, case.as_of)
}
