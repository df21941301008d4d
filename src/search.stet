// Looks for the chart that costs the guests least.
import random
import ./chart { Chart }
import ./fitting
import ./season { Season }

pub fn arrange(season: Season) -> Chart {
  // The seed is fixed, so that the same files always give the same import.
  var rng = random.new(1), chart = Chart(season)
  for stay in 0..season.stays.size {
    chart.put(season, stay, fitting.best_fit(season, chart, stay, edit rng))
  }

  chart
}
