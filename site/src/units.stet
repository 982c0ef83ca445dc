pub fn centimeters(millimeters: Int) -> Text { "{F64(millimeters) / 10.0} cm" }

expect centimeters(1300) == "130 cm"
expect centimeters(294) == "29.4 cm"
