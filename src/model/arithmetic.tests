// The model's own fractions, so that it shares no arithmetic or printing with the program.
pub data Ratio { top: Int, bottom: Int }

pub fn Ratio.new(top: Int, bottom: Int) -> Ratio {
  common = top.gcd(bottom)
  Ratio { top: top / common, bottom: bottom / common }
}

pub fn Ratio.plus(self, amount: Int, weight: Ratio) -> Ratio {
  Ratio(@top * weight.bottom + amount * weight.top * @bottom, @bottom * weight.bottom)
}

pub fn Ratio.exact(self) -> Text {
  if @bottom == 1 { "{@top}" } else { "{@top}/{@bottom}" }
}

pub fn Ratio.rounded(self, places: Int) -> Text {
  scale = 10.pow(places)
  units = @top.mul_div(scale, @bottom, :half_even) else panic("the model's numbers are small")
  "{units / scale}.{(units % scale).zero_pad(places)}"
}
