// A surprising reading leaves only copies of a few nights, which can all miss a danger. So its bed
// is planned with more of them.
import ./bed { Spray }
import ./nights { Common }
import ./outlook { Future, common_for }
import ./units { Forecast, Reading }

const nights_after_surprise = 65_536

// What a bed is planned from.
pub data Futures {
  followed: Future,

  // A slip is a reading that's too warm to believe, and it mustn't delay a start. So if only slips
  // brought the extra nights, this is the future that the bed would have had without them, among
  // the usual nights. The bed keeps this one's start if it's sooner.
  without_slips: Future? = none,
}

// `future` is among the `usual` nights, which are those that were asked for.
pub fn needs_extra_nights(future: Future, usual: Common) -> Bool {
  future.evidence.surprised_at is not none and usual.count < nights_after_surprise
}

pub fn extra_nights(forecast: Forecast) -> Common { common_for(forecast, nights_after_surprise, 1) }

pub fn Futures.with_extra_nights(
  extra: Common,
  usual: Common,
  readings: [Reading],
  sprays: [Spray],
) -> Futures {
  followed = Future.after(extra, readings, sprays)
  if followed.evidence.too_warm.is_empty() { return Futures { followed } }

  believed = readings.filter(reading => not followed.evidence.too_warm.has(reading))
  without_slips = Future.after(usual, believed, sprays)

  // If another reading is surprising, the bed would have had the extra nights anyway.
  if needs_extra_nights(without_slips, usual) { return Futures { followed } }
  Futures { followed, without_slips }
}
