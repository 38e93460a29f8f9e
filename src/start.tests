import ./bed { StartupSeconds }
import ./samples { falling_outlook, north }
import ./units { Reading, Temperature }

// The cold curve reaches 31.5°F, which is North's damage temperature and the margin, at minute 185.
test "the whole startup fits in, so part of a minute counts as a minute" {
  (startup, start) = each((0, 184), (1, 183), (60, 183), (61, 182), (450, 176), (720, 172))
  expect start_minute(Bed { ..north, startup }, falling_outlook()) == start
}

test "there's no start unless the cold curve comes within the margin" {
  expect start_minute(Bed { ..north, damage: 17.9 }, falling_outlook()) is none
  expect start_minute(Bed { ..north, damage: 18 }, falling_outlook()) == 287
}

test "a cold reading overrules the curves, until a later one replaces it" {
  cold = Reading { minute: 100, temperature: 31.5 }
  tie = Reading { minute: 100, temperature: 40 }
  earlier = Reading { minute: 90, temperature: 20 }
  expect start_minute(Bed { ..north, readings: [tie, cold, tie] }, falling_outlook()) == 88
  expect start_minute(Bed { ..north, readings: [tie, earlier] }, falling_outlook()) == 172
}
