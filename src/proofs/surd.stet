// Ties the code's comparisons, which multiply out the signed square first, to `Surd`.
part of surd

spec fn side_of_halves(halves: Int, base: Ratio, square: Ratio) -> Int {
  opaque
  gap = Ratio { top: halves * base.bottom - base.top * 2, bottom: 2 * base.bottom }
  square.top * (gap.bottom * gap.bottom) - gap.top * gap.top.abs() * square.bottom
}

spec fn passes_half(whole: Int, base: Ratio, square: Ratio) -> Bool {
  side = side_of_halves(2 * whole + 1, base, square)
  side > 0 or (side == 0 and whole % 2 != 0)
}

proof fn side_of_gap(halves: Int, base: Ratio, square: Ratio, gap: Ratio) {
  require gap.top == halves * base.bottom - base.top * 2, gap.bottom == 2 * base.bottom
  claim side_of_halves(halves, base, square)
    == square.top * (gap.bottom * gap.bottom) - gap.top * gap.top.abs() * square.bottom
}

proof fn halves_agree(number: Surd, square: Ratio, halves: Int) {
  require square.top == number.multiple.top * number.multiple.top.abs() * number.radicand.top
  require square.bottom == number.multiple.bottom * number.multiple.bottom * number.radicand.bottom
  claim number.versus_halves(halves) == side_of_halves(halves, number.base, square)
}
