test "a row waits until the one before has been read" {
  var pacer = Pacer(Terms { width: 20, speed: 5 })
  pacer.load("The Lord is my shepherd; I shall not want.")
  expect pacer.release(1s) == Caption { number: 1, at: 1s, text: "The Lord is my" }
  expect pacer.release(3799ms) is none
  expect pacer.release(3800ms) == Caption { number: 2, at: 3800ms, text: "shepherd;" }
  expect pacer.release(1m)?.text == "I shall not want."
  expect pacer.release(2m) is none
}

test "a short caption still stays for a moment, even across passages" {
  var pacer = Pacer(Terms {})
  pacer.load("Amen.")
  expect pacer.release(0s) is not none
  pacer.load("Be seated.")
  expect pacer.release(1499ms) is none
  expect pacer.release(1500ms)?.text == "Be seated."
}
