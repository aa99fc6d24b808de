// Fractions for claims to add up. They're never reduced, so `equals` compares them.

pub spec data Ratio { top: Int, bottom: Int } where bottom > 0

pub spec fn whole(number: Int) -> Ratio { Ratio { top: number, bottom: 1 } }

pub spec fn Ratio.equals(self, other: Ratio) -> Bool { @top * other.bottom == other.top * @bottom }

pub spec fn Ratio.plus(self, other: Ratio) -> Ratio {
  Ratio { top: @top * other.bottom + other.top * @bottom, bottom: @bottom * other.bottom }
}

pub spec fn Ratio.minus(self, other: Ratio) -> Ratio { @plus(Ratio { ..other, top: -other.top }) }

pub spec fn Ratio.times(self, other: Ratio) -> Ratio {
  Ratio { top: @top * other.top, bottom: @bottom * other.bottom }
}

pub proof fn equals_in_turn(a: Ratio, b: Ratio, c: Ratio) {
  require a.equals(b), b.equals(c)
  claim a.equals(c)
}

pub proof fn equal_sums(a: Ratio, b: Ratio, c: Ratio, d: Ratio) {
  require a.equals(b), c.equals(d)
  claim a.plus(c).equals(b.plus(d))
}

pub proof fn equal_products(a: Ratio, b: Ratio, c: Ratio, d: Ratio) {
  require a.equals(b), c.equals(d)
  claim a.times(c).equals(b.times(d))
}

pub proof fn regroup(a: Ratio, b: Ratio, c: Ratio) { claim a.plus(b).plus(c) == a.plus(b.plus(c)) }
