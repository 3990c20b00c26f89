// Draws each past flight as a brick, placed by how much further it slipped, with the traveler's
// deadline as a line among them.
import locale
import ../../share/airport_time { slip_text }
import ../../share/odds { Ending, Tally, spare_needed, verdict }
import ../../src/model/comparison { Comparison }
import ./staircase { percent }

// There's one more bin before these, for the flights that kept the promise, and one after them, for
// those that are off the scale.
const bins_on_scale = 24
const bin_count = bins_on_scale + 2

// The minutes in a bin, chosen so that a few very long delays don't squeeze the rest together.
fn bin_width(comparisons: [Comparison]) -> Int {
  departures = comparisons.map(it => it.ending).filter(ending => ending is not :canceled)
  most = spare_needed(departures, 90) else 0
  [10, 20, 30].first_where(width => most <= width * bins_on_scale) else 60
}

fn sort_into_bins(comparisons: [Comparison], width: Int) -> List<List<Comparison>> {
  var bins = List.filled(bin_count, List<Comparison>())
  for past in comparisons.sorted_by(it => slip_of(it.ending) else 0) {
    slip = slip_of(past.ending) else continue
    bins[slip.ceil_div(width).clamp(0, bin_count - 1)].push(past)
  }

  bins
}

pub fn slip_of(ending: Ending) -> Int? {
  if ending is :left(slip) { slip } else { none }
}

pub view SlipChart(comparisons: List<Comparison>, spare: Int, overdue: Int) {
  live width = bin_width(comparisons)
  live bins = sort_into_bins(comparisons, @width)
  live canceled = comparisons.filter(it => it.ending is :canceled)
  live tallest = max(max(@bins.map(bin => bin.size).max() else 0, @canceled.size), 4)

  // The scale starts at the promise. Any number may be typed, so it's cut to the scale first.
  live deadline = min(spare, bin_count * @width) + overdue

  fn position(minutes: Int) -> F64 {
    percent(minutes.clamp(-@width, (bin_count - 1) * @width) + @width, bin_count * @width)
  }

  <figure class="slip-chart" class.dense={@tallest > 20}>
    <div class="departures">
      <div class="bins">
        for i, bin in @bins key i {
          <Bin flights={bin} tallest={@tallest} spare={spare} overdue={overdue}/>
        }
      </div>
      <div class="deadline" style.width="{position(@deadline)}%"><span>"Deadline"</span></div>
      for tick in 0..=4 {
        minutes = tick * bins_on_scale / 4 * @width
        <span class="tick" style.left="{position(minutes)}%">
          if tick == 0 { "Promised" } else { {slip_text(minutes)} }
        </span>
      }
    </div>
    <div class="cancellations">
      <Bin flights={@canceled} tallest={@tallest} spare={spare} overdue={overdue}/>
      <span class="tick" style.left="50%">"Canceled"</span>
    </div>
    <figcaption class="sr-only">"How long after this promise each past flight left"</figcaption>
  </figure>
}

// The keyboard skips the bricks, since the list under the chart has the same links.
view Bin(flights: List<Comparison>, tallest: Int, spare: Int, overdue: Int) {
  <div class="bin">
    for past in flights {
      ending = if slip_of(past.ending) is some(slip) {
        "left {slip_text(slip)}"
      } else {
        "canceled"
      }
      label = "{past.number}, {locale.date(past.date)}: {ending}"
      <a
        class="brick {verdict(past.ending, spare, overdue).name}"
        href="/delays/{past.id}"
        style.height="{100.0 / F64(tallest)}%"
        aria-label={label}
        data-tip={label}
        tabindex="-1"
      ></a>
    }
  </div>
}
