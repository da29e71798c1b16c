// Recalculates paid broadband milestones after an audit rejects fiber links or village connections.
// This is all that other programs see. Each type is described in the module that declares it.
pub module

import ./src/subsidy/audit
import ./src/subsidy/faults
import ./src/subsidy/milestones
import ./src/subsidy/money
import ./src/subsidy/problems
import ./src/subsidy/records
import ./src/subsidy/report
import ./src/subsidy/statements

// Returns the clawbacks, the lost and duplicated upkeep, and what each outstanding repair would
// restore. Fails if the records contradict each other.
pub fn recalculate(case: Case) -> Report fails Problem uses nothing { audit.recalculate(case) }

// The same, but each finding lists only its first villages, and counts the rest in `more_cut_off`.
// On a meshed map, the whole lists can take gigabytes.
pub fn abridged_report(case: Case, max_villages: Size) -> Report fails Problem uses nothing {
  audit.recalculate(case, max_villages)
}

// Returns one builder's part of the report, or none if no district names the builder.
pub fn statement_for(case: Case, builder: Str) -> Statement? fails Problem uses nothing {
  statements.statement_for(case, builder)
}

pub type Problem = problems.Problem
pub type Rupees = money.Rupees
pub type Amount = money.Amount

// What the officers supply. `Case.from_json` reads one.
pub type Case = records.Case
pub type Id = records.Id
pub type NetworkMap = records.NetworkMap
pub type District = records.District
pub type Village = records.Village
pub type Link = records.Link
pub type Terms = records.Terms
pub type DayCount = records.DayCount
pub type MilestoneTerms = records.MilestoneTerms
pub type Target = records.Target
pub type VillageCount = records.VillageCount
pub type Percent = records.Percent
pub type Payments = records.Payments
pub type MilestonePayment = records.MilestonePayment
pub type UpkeepPayment = records.UpkeepPayment
pub type Transfer = records.Transfer
pub type Finding = records.Finding

// What they get back.
pub type Report = report.Report
pub type Totals = report.Totals
pub type Accounts = report.Accounts
pub type Account = report.Account
pub type PossibleRepeat = report.PossibleRepeat
pub type Share = report.Share
pub type MilestoneResult = report.MilestoneResult
pub type UpkeepResult = report.UpkeepResult
pub type DuplicateResult = report.DuplicateResult
pub type RepairResult = report.RepairResult
pub type FindingResult = report.FindingResult
pub type VillageResult = report.VillageResult
pub type Period = report.Period
pub type Outcome = milestones.Outcome
pub type Status = faults.Status
pub type Statement = statements.Statement
pub type StatementFinding = statements.StatementFinding
