// Turns a draft's chart, on which each strand is a stay of its own, into a chart of whole stays.
import ./chart { Chart, Lodging }
import ./dividing { Share }
import ./season { Season }

pub fn carry_over(draft: Season, sketch: Chart, season: Season) -> Chart {
  var homes = List.filled(season.lodge.bookings.size, Size(0))  // each booking's stay in the draft
  for at, stay in draft.stays {
    for leg in stay.legs { homes[leg.groups[0].bookings[0]] = at }
  }

  var chart = Chart(season)
  for at, stay in season.stays {
    var legs = List<List<Share>>()
    for index, leg in stay.legs {
      var shares = List<Share>()
      for group in leg.groups {
        if group.guests.adults == 0 { continue }
        home = homes[group.bookings[0]]
        for share in sketch.lodgings[home].legs[stay.start + index - draft.stays[home].start] {
          shares.push(Share { ..share, strand: group.strand })
        }
      }

      legs.push(shares.sorted_by(share => share.cabin))
    }

    chart.put(season, at, Lodging(season, at, legs))
  }

  chart
}
