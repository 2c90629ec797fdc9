test "a row waits until the one before has been read" {
  var pacer = Pacer(Terms { width: 20, speed: 5 })
  pacer.load("The Lord is my shepherd; I shall not want.")
  expect pacer.release(1s, 0s)
    == Caption { number: 1, at: 1s, text: "The Lord is my", place: none, delay: 0s, lag: :on_time }
  expect pacer.release(3799ms, 0s) is none
  expect pacer.release(3800ms, 0s)
    == Caption { number: 2, at: 3800ms, text: "shepherd;", place: none, delay: 0s, lag: :on_time }
  expect pacer.release(1m, 0s)?.text == "I shall not want."
  expect pacer.release(2m, 0s) is none
}

test "a short caption still stays for a moment, even across passages" {
  var pacer = Pacer(Terms {})
  pacer.load("Amen.")
  expect pacer.release(0s, 0s) is not none
  pacer.load("Be seated.")
  expect pacer.release(1499ms, 0s) is none
  expect pacer.release(1500ms, 0s)?.text == "Be seated."
}

test "a delay is reported while it lasts, and its end once" {
  var pacer = Pacer(Terms { wait: 2s }), lags = List<Lag?>()
  for index, delay in [12s, 12001ms, 40s, 3s, 3s] {
    pacer.load("Amen.")
    lags.push(pacer.release(1m * index, delay)?.lag)
  }

  expect lags == [:on_time, :behind(12001ms), :behind(40s), :caught_up, :on_time]
}
