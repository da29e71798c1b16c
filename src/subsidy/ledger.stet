// A running total of the milestone clawback, for coverage that keeps changing. Only the districts
// that have changed are retested.
import ./coverage { Coverage }
import ./days { Days }
import ./milestones { Milestone, total_owed_with }
import ./money { Rupees }
import ./network { Network, is_village_of }
import ./routes { Gain }
import ./schedule { Schedule, owed_on }

// Each list but `milestones` and `stale_districts` has an item for each district.
pub type Ledger {
  pub readonly milestones: ProofOnly<List<Milestone>>,
  pub readonly coverage: List<Coverage>,
  schedules: List<Schedule>,
  owed_by_district: List<Rupees>,
  total_owed: Rupees = 0,
  stale_districts: List<Size>,
  is_stale: List<Bool>,
}
  claim @schedules.size == @coverage.size
    and @owed_by_district.size == @coverage.size
    and @is_stale.size == @coverage.size
  claim are_grouped(@schedules, @milestones)
  claim @total_owed.units == @owed_by_district.sum(owed => owed.units)

  // A district's amount is up to date, or it's waiting to be retested.
  claim every district in 0..@coverage.size {
    if @is_stale[district] {
      @stale_districts.has(district)
    } else {
      @owed_by_district[district].units
        == owed_on(@schedules[district].milestones, @coverage[district])
    }
  }

spec fn are_grouped(schedules: [Schedule], milestones: [Milestone]) -> Bool {
  every district, schedule in schedules {
    schedule.milestones == milestones.filter(each => each.district == district)
  }
}

pub fn Ledger.new(milestones: [Milestone], take coverage: List<Coverage>) -> Ledger {
  claim result.milestones == milestones and result.coverage == old coverage

  district_count = coverage.size
  var milestones_by_district = List.filled(district_count, List<Milestone>())
  for milestone in milestones { milestones_by_district[milestone.district].push(milestone) }

  var schedules = List<Schedule>()
  for at, group in milestones_by_district {
    invariant schedules.size == at and are_grouped(schedules, milestones)

    schedules.push(Schedule.of(group))
  }

  Ledger {
    milestones: proof_only(milestones),
    coverage,
    schedules,
    owed_by_district: List.filled(district_count, Rupees(0)),
    stale_districts: List.filled_by(district_count, district => district),
    is_stale: List.filled(district_count, true),
  }
}

pub fn Ledger.owed(edit self) -> Rupees {
  claim result.units == total_owed_with(@milestones, @coverage)
  claim @milestones == old @milestones and @coverage == old @coverage

  while @stale_districts.pop() is some(district) {
    owed = @schedules[district].clawback_with(@coverage[district])
    @total_owed += owed - replace(edit @owed_by_district[district], owed)
    @is_stale[district] = false
  }

  proof districts_add_up(@milestones, @coverage, @owed_by_district)
  @total_owed
}

// Counts the villages among these gains, or with a step of -1, stops counting them.
pub fn Ledger.recount(edit self, network: Network, gains: [Gain], step: Int) {
  claim @milestones == old @milestones and @coverage.size == (old @coverage).size
  claim every district in 0..@coverage.size {
    every day: Int {
      @coverage[district].count_on(day)
        == (old @coverage)[district].count_on(day)
          + step * villages_gained(gains, network, district, day)
    }
  }

  for at, gain in gains {
    invariant every district in 0..@coverage.size {
      every day: Int {
        @coverage[district].count_on(day)
          == (old @coverage)[district].count_on(day)
            + step * villages_gained(gains[..at], network, district, day)
      }
    }

    if network.kinds[gain.part] is :village(district) { @add(district, gain.days, step) }
  }
}

fn Ledger.add(edit self, district: Size, days: Days, step: Int) {
  @coverage[district].add(days, step)
  if not replace(edit @is_stale[district], true) { @stale_districts.push(district) }
}

pub spec fn villages_gained(gains: [Gain], network: Network, district: Int, day: Int) -> Int {
  gains.count(gain => is_village_of(network.kinds, gain.part, district) and gain.days.has(day))
}

proof fn districts_add_up(milestones: [Milestone], coverage: [Coverage], owed: [Rupees]) {
  require owed.size == coverage.size
  require every district in 0..coverage.size {
    owed[district].units
      == owed_on(milestones.filter(each => each.district == district), coverage[district])
  }

  claim owed.sum(each => each.units) == total_owed_with(milestones, coverage)

  if coverage.size > 0 {
    last = coverage.size - 1
    districts_add_up(milestones, coverage[..last], owed[..last])
  }
}
