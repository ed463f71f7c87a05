// How figures are written on the page.
import ../rules/piston { Temperature, degree }

pub fn meters(cm: Int) -> Text { "{(F64(cm) / 100.0).to_fixed(1)} m" }

pub fn teeth(count: Int) -> Text { count.with_noun("tooth", "teeth") }

pub fn celsius(temperature: Temperature) -> Text { "{(temperature + degree / 2) / degree} °C" }

expect meters(210) == "2.1 m"
expect celsius(47_500) == "48 °C"
