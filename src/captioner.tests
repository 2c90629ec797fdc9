import ./rehearsal { Rehearsal }

fn captions_for(keys: Str) -> List<Text> {
  var service = Rehearsal()
  service.write(keys)
  service.finish()
}

test "a prompt correction is never seen" {
  expect captions_for("Good mroning<<<<<<orning, all.") == ["Good morning, all."]
  expect captions_for("Let su pray.<<<<<<<<us pray.") == ["Let us pray."]
}

test "a caption comes when its last word has waited" {
  var service = Rehearsal(Terms { wait: 2s })
  service.write("Amen.")
  service.wait(1900ms)
  expect service.shown() == []
  service.wait(100ms)
  expect service.shown() == ["Amen."]
}

test "words are held while the typist is backspacing toward them" {
  var service = Rehearsal()
  service.write("Page ten. Plea")
  service.write("<<<<<<<<wo.", 300ms)
  expect service.finish() == ["Page two."]
}

test "rows break at Enter, at the end of a sentence and at a pause" {
  expect captions_for("Notices\nWelcome. Tea is |in the hall")
    == ["Notices", "Welcome.", "Tea is", "in the hall"]
  expect captions_for("We thank Mrs. Lee of St. Mark's.") == ["We thank Mrs. Lee of St. Mark's."]
}

test "a long sentence breaks at its clauses" {
  expect captions_for("When they had gone, an angel appeared to Joseph in a dream.")
    == ["When they had gone,", "an angel appeared to Joseph", "in a dream."]
}

test "a hesitation within a word doesn't split it" {
  var service = Rehearsal()
  service.write("Nebuch")
  service.wait(3s)
  service.write("adnezzar.")
  expect service.finish() == ["Nebuchadnezzar."]
}

test "a slow typist's words don't wait for a full row" {
  var service = Rehearsal()
  service.write("we give thanks", 800ms)
  expect service.shown() == ["we give"]
}

test "a correction that comes too late is captioned as a whole word" {
  expect captions_for("Turn to Mark |<<<tthew.") == ["Turn to Mark", "Matthew."]
}

test "a late full stop doesn't repeat its word, but a late letter or digit does" {
  expect captions_for("Go in peace|. Amen.") == ["Go in peace", "Amen."]
  expect captions_for("Go in peace |<<e, all.") == ["Go in peace", "all."]
  expect captions_for("John 3|:16.") == ["John 3", "3:16."]
}

test "a backlog can still be corrected" {
  var service = Rehearsal(Terms { speed: 1 })
  service.write("Please stand. Hymn ten. |<<<<wo.")
  expect service.finish() == ["Please stand.", "Hymn two."]
}

test "a word that's wider than the captions is spread over several" {
  var service = Rehearsal(Terms { width: 10 })
  service.write("O Mahershalalhashbaz, go")
  expect service.finish() == ["O", "Mahershala", "lhashbaz,", "go"]
}

test "steady typing isn't called a delay" {
  var service = Rehearsal()
  service.write(
    "and it came to pass in those days that there went out a decree ".repeat(9),
    each(120ms, 200ms, 500ms),
  )
  _ = service.finish()
  expect service.captions.all(caption => caption.lag is :on_time)
}
