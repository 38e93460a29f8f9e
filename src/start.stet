// When to start a bed's pump.
import ./bed { Bed, latest }
import ./outlook { Outlook }
import ./units { Degrees, Minute }

// Buds can be colder than the thermometer, and the first spray chills them as it evaporates.
pub const margin: Degrees = 2

// The last minute that's known to be safe without water, or none if the whole night is.
fn water_due(bed: Bed, outlook: Outlook) -> Minute? {
  danger = bed.damage + margin

  // The curve crosses at some time in the minute before its first cold item.
  predicted = outlook.cold.find_where(low => low <= danger).map(index => outlook.from + index - 1)
  if latest(bed.readings) is some(reading) and reading.temperature <= danger {
    return min(reading.minute, predicted else reading.minute)
  }

  predicted
}

// Returns none if the bed needs no water tonight. The start may already have passed.
pub fn start_minute(bed: Bed, outlook: Outlook) -> Minute? {
  // The water is on a whole minute before any minute at which the cold curve is within 2°F of
  // damage.
  claim every index, low in outlook.cold {
    if low <= bed.damage + 2 {
      result is some(start) and 60 * start + bed.startup <= 60 * (outlook.from + index - 1)
    }
  }

  // While the latest reading is warmer than that, there's a start only if the curve calls for one,
  // and a minute later would be too late.
  claim if result is some(start) and not bed.reads_at_most(bed.damage + 2) {
    any index, low in outlook.cold {
      low <= bed.damage + 2 and 60 * (start + 1) + bed.startup > 60 * (outlook.from + index - 1)
    }
  }

  // Whatever the simulation says, a bed that reads too cold has no time to wait.
  claim if bed.reads_at_most(bed.damage + 2) {
    result is some(start) and any reading in bed.readings { start <= reading.minute }
  }

  due = try water_due(bed, outlook)
  due - bed.startup_minutes()
}

pub proof fn tender_buds_never_start_later(hardy: Bed, tender: Bed, outlook: Outlook) {
  require tender == Bed { ..hardy, damage: tender.damage }, tender.damage >= hardy.damage

  claim if start_minute(hardy, outlook) is some(start) {
    start_minute(tender, outlook) is some(tender_start) and tender_start <= start
  }
}
