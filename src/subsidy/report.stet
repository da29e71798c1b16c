// What a recalculation returns. Its lists are in the order of the case's own.
import json { Json }
import time { Date }
import ./days { Days }
import ./faults

pub data Report { as_of: Date, findings: List<FindingResult>, villages: List<VillageResult> }

pub Report is Json

pub data FindingResult { id: Text, rejects: Text, status: faults.Status, repair_by: Date }

pub data VillageResult {
  id: Text,
  district: Text,
  connected: List<Period>,  // when it truly had a working route
}

// Both days are included.
pub data Period { from: Date, through: Date }

pub fn periods_of(days: Days) -> List<Period> {
  days.spans().map(span => {
    Period { from: Date.from_day_number(span.start), through: Date.from_day_number(span.end - 1) }
  })
}
