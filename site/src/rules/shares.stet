// Turns amounts of light into whole percents that add up to 100.
import ./part { PartId }

// Something that casts a shadow.
pub type Caster = bucket | part(PartId)

pub fn Caster.name(self) -> Text {
  match self {
    :bucket => "Bucket"
    :part(id) => id.name()
  }
}

// The order that breaks every tie.
fn Caster.rank(self) -> (Int, Int) {
  match self {
    :bucket => (-1, 0)
    :part(id) => (Int(id.kind), id.number)
  }
}

pub data Loss { caster: Caster, amount: Int }

pub data Share { caster: Caster, percent: Int }

pub type Shares { pub readonly received: Int, pub readonly shadows: List<Share> }
  claim @received >= 0 and @received + @shadows.sum(it => it.percent) == 100
  claim every it in @shadows { it.percent > 0 }
  claim every i in 1..@shadows.size { @shadows[i - 1].percent >= @shadows[i].percent }

pub fn Shares.new(received: Int, losses: [Loss]) -> Shares {
  spec total = received + losses.sum(it => it.amount)
  require received >= 0, losses.all(it => it.amount >= 0)
  require received + losses.sum(it => it.amount) > 0

  // Received is only ever rounded down.
  claim result.received == 100 * received / total

  // A shadow is named only if it took some light, and its share is less than a point out.
  claim every share in result.shadows {
    any loss in losses {
      loss.caster == share.caster
        and loss.amount > 0
        and (share.percent * total - 100 * loss.amount).abs() < total
    }
  }

  whole = received + losses.sum(it => it.amount)
  ranked = losses.sorted_by(it => it.caster.rank())
  var shadows = ranked.map(it => Share { caster: it.caster, percent: 100 * it.amount / whole })
  var fractions = ranked.map(it => 100 * it.amount % whole)
  kept = 100 * received / whole
  for _ in 0..100 - kept - shadows.sum(it => it.percent) {
    largest = fractions.max() else panic("a point is left over, with no shadow to take it")
    at = fractions.find(largest) else panic("the largest fraction is missing")
    shadows[at].percent += 1
    fractions[at] -= whole
  }

  shadows.retain(it => it.percent > 0)
  shadows.sort_by(it => -it.percent)
  Shares { received: kept, shadows }
}
