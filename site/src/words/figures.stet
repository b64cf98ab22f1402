// How forecasts are put into words.
import ../rules/forecast { Forecast }

pub fn range(forecast: Forecast) -> Text {
  if forecast.low == forecast.high { "{forecast.low}" } else { "{forecast.low} to {forecast.high}" }
}

pub fn hearts(forecast: Forecast) -> Text {
  if range(forecast) == "1" { "1 heart" } else { "{range(forecast)} hearts" }
}

test hearts {
  Forecast { low: 0, high: 36 }  => "0 to 36 hearts"
  Forecast { low: 24, high: 24 } => "24 hearts"
  Forecast { low: 1, high: 1 }   => "1 heart"
}
