import ./helpers { after_guessing, known_seed }

test "play stops after each set, and for good after the third" {
  expect after_guessing(29).asking() == 29
  var game = after_guessing(30)
  expect game.asking() is none
  game.play()
  expect game.asking() == 30

  game = after_guessing(90)
  game.play()
  expect game.asking() is none and not game.has_more()
}

test "a guess that's sent twice counts once" {
  var game = after_guessing(2)
  game.answer(1, 77)
  expect game.guesses == [0, 1]
}

test "a guess can be changed, unless its set is finished" {
  var game = after_guessing(32)
  for _ in 0..3 { game.go_back() }
  expect game.asking() == 30 and game.standing_guess() == 30
  game.answer(29, 77)
  game.answer(30, 88)
  game.answer(30, 99)
  expect game.guesses[29..] == [29, 88, 31] and game.asking() == 31
}

test "two guesses in a whole game can be struck at a time, and a strike that's sent twice counts once" {
  var game = after_guessing(90)
  for position in [0, 0, 89, 89] { game.strike(position) }
  expect game.strike(45) fails TooManyStrikes {}
  expect game.struck == [0, 89]
  for _ in 0..2 { game.count_again(0) }
  game.strike(45)
  expect game.struck == [89, 45]
}

test "a guess in an unfinished set can't be struck" {
  var game = after_guessing(35)
  for position in [30, 34, 35, 29] { game.strike(position) }
  expect game.struck == [29]
}

test "saved strikes are read, unless they couldn't have been made" {
  saved = json.encode(after_guessing(35))
  expect json.try_decode<Game>(saved.replace("[]", "[29,0]"))?.struck == [29, 0]
  for struck in ["[1,2,3]", "[1,1]", "[30]", "[-1]", "[90]"] {
    expect json.try_decode<Game>(saved.replace("[]", struck)) is none
  }
}

test "a game that was saved before there were strikes has none" {
  guesses = json.encode(after_guessing(30).guesses)
  saved = "\{\"seed\":5,\"guesses\":{guesses},\"is_playing\":false,\"steps_back\":0}"
  expect json.try_decode<Game>(saved) == after_guessing(30)
}

test "a saved game that couldn't have been played isn't read" {
  expect json.try_decode<Game>(json.encode(after_guessing(3))) == after_guessing(3)
  expect json.try_decode<Game>(`{"seed":1,"guesses":[101],"is_playing":true}`) is none
  overrun = json.encode(after_guessing(90)).replace("false", "true")
  expect json.try_decode<Game>(overrun) is none
  for (count, steps) in [(3, -1), (3, 4), (30, 1), (31, 2)] {
    astray = json.encode(after_guessing(count)).replace(`"steps_back":0`, "\"steps_back\":{steps}")
    expect json.try_decode<Game>(astray) is none
  }
}

test "a game that was saved with no steps_back is read" {
  expect json.try_decode<Game>(`{"seed":5,"guesses":[0,1,2],"is_playing":true}`)
    == after_guessing(3)
}

// If this fails, games that people have saved would be scored against other charts.
test "a seed gives the charts that it always has" {
  game = Game(known_seed)
  expect List.filled_by(5, at => game.question_at(at).ratio) == [19, 79, 54, 37, 79]
  expect game.ledger_for(0, game.question_at(0)).amounts == [510, 190, 710, 700, 420, 1000]
  expect game.ledger_for(89, game.question_at(89))
    == Ledger { topic: :days, amounts: [639, 585, 900, 585, 531, 324], smaller: 5, larger: 2 }

  // Each question is the first two letters of its form, and then its ratio.
  dealt = List.filled_by(90, at => game.question_at(at)).map(it => "{it.form.name[..2]}{it.ratio}")
  expect dealt.chunks(15).map(half => half.join(" ")) == [
    "al19 sh79 sl54 st37 ba79 sl19 al38 sh54 ba87 st19 ba54 sl37 st87 sh38 al37",
    "sl87 st79 ba19 al54 sh87 sl79 sh19 ba38 st54 al87 sl38 ba37 al79 st38 sh37",
    "sl84 ba40 st78 al14 sh60 sl24 sh78 st14 al24 ba60 sl14 st40 al78 ba24 sh84",
    "al60 sl40 sh14 ba78 st24 ba84 st60 sh24 al84 sl78 al40 sl60 st84 ba14 sh40",
    "sl62 st73 ba22 sh62 al73 sl36 sh44 st22 al80 ba44 al62 sl73 ba36 st62 sh73",
    "al22 ba80 sl44 sh22 st36 sl80 ba62 st44 sh80 al36 ba73 st80 sl22 al44 sh36",
  ]
}
