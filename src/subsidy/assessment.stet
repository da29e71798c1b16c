// Works out what's owed, in all and by each builder. A report and a statement both take their
// amounts from here.
import ./accounts { accounts_of }
import ./checked { Checked }
import ./coverage { Coverage }
import ./milestones { clawbacks_agree, milestone_results, total_clawback }
import ./money { Rupees }
import ./promises
import ./records { Case }
import ./repairs { Repaired }
import ./report { Accounts, DuplicateResult, MilestoneResult, Totals, UpkeepResult }
import ./rules
import ./shares { district_shares }
import ./timeline { Timeline, count_as_in }
import ./upkeep { duplicate_results, upkeep_losses, upkeep_owed_was_paid }

// Each field is as in a Report.
pub data Assessment {
  totals: Totals,
  milestones: List<MilestoneResult>,
  upkeep: List<UpkeepResult>,
  duplicates: List<DuplicateResult>,
  accounts: Accounts?,
}

// `credited` is each district's coverage for milestones. Fails if the recoveries are too large.
pub fn assess(
  case: Case,
  checked: Checked,
  on_paper: Timeline,
  actual: Timeline,
  credited: [Coverage],
  repaired: Repaired,
) -> Assessment {
  proved require checked.is_of(case) and promises.are_all_or_none_named(case.map.districts)
  proved require on_paper.shows(:on_paper, case, checked.network)
    and actual.shows(:actual, case, checked.network)
  proved require count_as_in(credited, :for_milestones, case) and repaired.is_of(case)
  claim if succeeds { result.is_of(case, repaired) }

  Checked { network, milestones, upkeep, .. } = checked
  results = milestone_results(milestones, on_paper.coverage, credited, proof_only(case))
  losses = upkeep_losses(upkeep, actual.connected, case, proof_only(network), proof_only(:actual))
  duplicates = duplicate_results(upkeep, proof_only(case))
  milestone_clawback = results.sum(each => each.clawback)
  upkeep_lost = losses.sum(each => each.lost)
  upkeep_duplicated = duplicates.sum(each => each.duplicated)
  proof upkeep_owed_was_paid(case.payments.upkeep, case)
  prove 0 <= milestone_clawback.units <= results.sum(each => each.paid.units)
  totals = Totals {
    paid: results.sum(each => each.paid) + upkeep.sum(each => each.payment.amount),
    milestone_clawback,
    upkeep_lost,
    upkeep_duplicated,
    owed: milestone_clawback + upkeep_lost + upkeep_duplicated,
    owed_without_findings: unsupported_by_map(case, checked, on_paper) + upkeep_duplicated,
    restorable: milestone_clawback - repaired.clawback,
  }

  accounts: Accounts? = if case.map.districts.any(district => district.builder is not none) {
    shares = district_shares(
      network,
      milestones,
      credited,
      repaired.coverage,
      upkeep,
      losses,
      duplicates,
      repaired.ids,
      proof_only(case),
    )
    accounts_of(case, shares, repaired.ids, proof_only(totals))
  } else {
    none
  }

  Assessment { totals, milestones: results, upkeep: losses, duplicates, accounts }
}

// The clawback and the lost upkeep that would be owed with no findings.
fn unsupported_by_map(case: Case, checked: Checked, on_paper: Timeline) -> Rupees {
  proved require checked.is_of(case) and on_paper.shows(:on_paper, case, checked.network)
  claim result.units
    == rules.total_clawback(case, :on_paper) + rules.total_upkeep_lost(case, :on_paper)

  Checked { network, milestones, upkeep, .. } = checked
  proof clawbacks_agree(milestones, on_paper.coverage, :on_paper, case)
  losses =
    upkeep_losses(upkeep, on_paper.connected, case, proof_only(network), proof_only(:on_paper))
  total_clawback(milestones, on_paper.coverage) + losses.sum(each => each.lost)
}

pub spec fn Assessment.is_of(self, case: Case, repaired: Repaired) -> Bool {
  promises.are_totals_right(@totals, case)
    and 0 <= @totals.owed <= @totals.paid
    and @totals.restorable.units == @totals.milestone_clawback.units - repaired.clawback.units
    and promises.are_milestones_right(@milestones, case)
    and promises.is_upkeep_right(@upkeep, case.payments.upkeep, :actual, case)
    and promises.are_duplicates_right(@duplicates, case.payments.upkeep, case)
    and promises.are_accounts_right(@accounts, repaired.ids, case)
    and if @accounts is some(accounts) { promises.do_accounts_add_up(accounts.builders, @totals) }
}
