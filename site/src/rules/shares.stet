// Turns amounts of light into whole percents that add up to 100.
import ./part { PartId }

// Something that casts a shadow.
pub type Caster = bucket | part(PartId)

pub fn Caster.name(self) -> Text {
  match self {
    :bucket => "Bucket"
    :part(id) => id.name()
  }
}

// The order that breaks every tie.
fn Caster.rank(self) -> (Int, Int) {
  match self {
    :bucket => (-1, 0)
    :part(id) => (Int(id.kind), id.number)
  }
}

pub data Loss { caster: Caster, amount: Int }

pub data Share { caster: Caster, percent: Int }

pub type Shares { pub readonly received: Int, pub readonly shadows: List<Share> }
  claim @received >= 0 and @received + @shadows.sum(it => it.percent) == 100
  claim every it in @shadows { it.percent > 0 }
  claim every i in 1..@shadows.size { @shadows[i - 1].percent >= @shadows[i].percent }

// The share's shadow took some light, and its percent is less than a point out.
spec fn is_rounded_from(share: Share, losses: [Loss], total: Int) -> Bool {
  opaque
  any loss in losses {
    loss.caster == share.caster
      and loss.amount > 0
      and (share.percent * total - 100 * loss.amount).abs() < total
  }
}

pub fn Shares.new(received: Int, losses: [Loss]) -> Shares {
  spec total = received + losses.sum(it => it.amount)
  require received >= 0, losses.all(it => it.amount >= 0)
  require received + losses.sum(it => it.amount) > 0

  // Received is only ever rounded down.
  claim result.received == 100 * received / total

  claim every share in result.shadows { is_rounded_from(share, losses, total) }

  whole = received + losses.sum(it => it.amount)
  ranked = losses.sorted_by(it => it.caster.rank())
  var shadows = ranked.map(it => Share { caster: it.caster, percent: 100 * it.amount / whole })
  var fractions = ranked.map(it => 100 * it.amount % whole)
  kept = 100 * received / whole
  proof fractions_add_up(ranked, shadows, fractions, whole)
  prove fractions.sum() >= 0
  prove kept + shadows.sum(it => it.percent) <= 100
  for given in kept + shadows.sum(it => it.percent)..100 {
    // A fraction that has had its point is negative. The fractions add up to more than nothing
    // while a point is left, so the largest is always one that hasn't.
    invariant given == kept + shadows.sum(it => it.percent)
    invariant fractions.sum() == (100 - given) * whole - 100 * received % whole
    invariant shadows.size == fractions.size == ranked.size and every i, loss in ranked {
      shadows[i].caster == loss.caster
        and shadows[i].percent >= 0
        and fractions[i] == 100 * loss.amount - shadows[i].percent * whole
        and -whole < fractions[i] < whole
    }

    largest = fractions.max() else panic("a point is left over, with no shadow to take it")
    at = fractions.find(largest) else panic("the largest fraction is missing")
    shadows[at].percent += 1
    fractions[at] -= whole
  }

  prove every i, share in shadows {
    share.percent == 0 or is_rounded_from(share, losses, whole)
  } by {
    prove losses.has(ranked[i])
    prove share.percent == 0 or ranked[i].amount > 0
  }

  prove kept + shadows.sum(it => it.percent) == 100
  shadows.retain(it => it.percent > 0)
  prove kept + shadows.sum(it => it.percent) == 100
  shadows.sort_by(it => -it.percent)
  Shares { received: kept, shadows }
}

proof fn fractions_add_up(losses: [Loss], shadows: [Share], fractions: [Int], whole: Int) {
  require losses.size == shadows.size == fractions.size
  require every i, loss in losses {
    fractions[i] == 100 * loss.amount - shadows[i].percent * whole
  }

  claim fractions.sum() == 100 * losses.sum(it => it.amount) - shadows.sum(it => it.percent) * whole

  if losses.size == 0 { return }
  last = losses.size - 1
  fractions_add_up(losses[..last], shadows[..last], fractions[..last], whole)
}
