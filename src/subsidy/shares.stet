// Divides a report's totals among the districts. A milestone is its district's, and an upkeep
// payment is its village's district's, wherever the fault lay.
import ./coverage { Coverage }
import ./milestones { Milestone }
import ./network { Network }
import ./report { MilestoneResult, Share, UpkeepResult }
import ./upkeep { Upkeep }

// `results` has an item for each milestone, and `repaired` is each district's coverage once every
// outstanding repair is made.
pub fn shares_of(
  network: Network,
  milestones: [Milestone],
  results: [MilestoneResult],
  repaired: [Coverage],
  upkeep: [Upkeep],
  losses: [UpkeepResult],
) -> List<Share> {
  var shares = network.districts.map(district => Share { name: district.name })
  for at, milestone in milestones {
    clawback = results[at].clawback
    edit share = shares[milestone.district]
    share.paid += milestone.paid
    share.milestone_clawback += clawback
    share.restorable += clawback - milestone.clawback_with(repaired[milestone.district])
  }

  for each in upkeep {
    shares[network.district_of(each.payment.village)].paid += each.payment.amount
  }

  for loss in losses {
    shares[network.district_of(loss.village)].upkeep_lost += loss.lost
  }

  for edit share in shares { share.owed = share.milestone_clawback + share.upkeep_lost }
  shares
}
