import ./bed { StartupSeconds }
import ./samples { falling_curves, north }
import ./units { Reading, Temperature }

fn start_of(bed: Bed) -> Minute? {
  outlook = falling_curves().outlook(bed.damage + margin)
  evidence = Evidence { origin: Reading { minute: 100, temperature: 40 } }
  start_minute(bed, Outlook { ..outlook, evidence })
}

// The cold curve reaches 31.5°F, which is North's damage temperature and the margin, at minute 185.
test "the whole startup fits in, so part of a minute counts as a minute" {
  (startup, start) = each((0, 184), (1, 183), (60, 183), (61, 182), (450, 176), (720, 172))
  expect start_of(Bed { ..north, startup }) == start
}

test "there's no start unless the cold curve comes within the margin" {
  expect start_of(Bed { ..north, damage: 17.9 }) is none
  expect start_of(Bed { ..north, damage: 18 }) == 287
}

test "a cold reading overrules the curves, until a later one replaces it" {
  cold = Reading { minute: 100, temperature: 31.5 }
  tie = Reading { minute: 100, temperature: 40 }
  earlier = Reading { minute: 90, temperature: 20 }
  expect start_of(Bed { ..north, readings: [tie, cold, tie] }) == 88
  expect start_of(Bed { ..north, readings: [tie, earlier] }) == 172
}

// The curves start at minute 100, so any reading after that is too warm to believe.
test "a cold reading still calls for water after any that are too warm to believe" {
  cold = Reading { minute: each(100, 105), temperature: 31.5 }
  slip = Reading { minute: 110, temperature: each(Temperature(31.5), 83) }
  expect start_of(Bed { ..north, readings: [slip, cold] }) == cold.minute - 12
}
