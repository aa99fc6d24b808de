// Rounds the ideal speeds to a whole amount of work for each cell.

part proofs/quotas

import ./busiest { Tier, are_apart, are_fast_enough }
import ./cell_set { span }
import ./levels { Speed }
import ./sharing { Amount, asked_of, have_room }
import ./timeline { Timeline }

// Returns the work to do in each cell. It rounds up each tier's running total, so any stretch of
// the tier is less than one unit from its ideal work. A stretch's demand is whole and at most its
// ideal work, so it still fits, and each cell stays between the same two levels.
//
// That's why a job's leftover work is always whole, and replanning never makes numbers longer.
pub fn whole_quotas(line: Timeline, tiers: [Tier]) -> List<Amount> {
  proved require (every tier in tiers { tier.is_on(line) }) and are_apart(tiers)
  claim result.size == line.cell_count() and every quota in result { quota <= Int.max_value() }
  claim if are_fast_enough(tiers, line) { have_room(line.needs, result) }
  claim every speed: Speed {
    if tiers_need_at_most(tiers, speed) { quotas_need_at_most(result, speed, line) }
  }

  claim never panics
  claim terminates

  var quotas = List<Amount>.filled(line.cell_count(), 0)
  for done, tier in tiers {
    invariant quotas.size == line.cell_count()
      and every quota in quotas { quota <= Int.max_value() }
    invariant every speed: Speed {
      if tiers_need_at_most(tiers, speed) { quotas_need_at_most(quotas, speed, line) }
    }

    invariant every cell, quota in quotas {
      quota == 0 or tiers[..done].count(other => other.cells.has(cell)) > 0
    }

    invariant every end in 0..=quotas.size {
      quotas[..end].sum() == due_from_all(tiers[..done], end, line)
    }

    spec earlier = quotas
    prove every cell in tier.cells { earlier[cell] == 0 } by {
      prove tiers[..done + 1].count(other => other.cells.has(cell)) <= 1
    }

    var ticks = 0, given: i128 = 0
    for at, cell in tier.cells {
      invariant ticks == tier.cells[..at].sum(other => line.length(other))
        and given == due_after(tier, ticks)
      invariant quotas.size == earlier.size and every quota in quotas { quota <= Int.max_value() }
      invariant every speed: Speed {
        if tiers_need_at_most(tiers, speed) { quotas_need_at_most(quotas, speed, line) }
      }

      invariant every other, quota in quotas {
        quota == earlier[other] or tier.cells[..at].has(other)
      }

      invariant every end in 0..=quotas.size {
        quotas[..end].sum()
          == earlier[..end].sum() + due_after(tier, time_before(tier.cells[..at], end, line))
      }

      proof next_cell_is_later(tier, at, line)
      proof quota_is_bounded(tier, ticks, line.length(cell))
      prove quotas[cell] == 0
      ticks += line.ticks_in(cell)
      due = (i128(tier.work) * ticks + tier.ticks - 1) / tier.ticks
      quotas[cell] = due - given
      given = due
    }
  }

  prove if are_fast_enough(tiers, line) { have_room(line.needs, quotas) } by {
    rounding_leaves_room(tiers, quotas, line)
  }

  quotas
}

pub spec fn tiers_need_at_most(tiers: [Tier], speed: Int) -> Bool {
  every tier in tiers { tier.work <= speed * tier.ticks }
}

pub spec fn quotas_need_at_most(quotas: [Amount], speed: Int, line: Timeline) -> Bool {
  every cell, quota in quotas { quota <= speed * line.length(cell) }
}
