fn for_ann(message: Str) -> Text {
  Form.of(message, ["Name", "Gift", "Odd", "Town"]).filled(["Ann", "jam", `"{gift}"`])
}

test for_ann {
  ""                      => ""
  `Dear {name}, é{GIFT}é` => "Dear Ann, éjamé"
  `{name}{name}{ name }`  => "AnnAnnAnn"
  `{odd} {gift}`          => `"{gift}" jam`
  `in {town}.`            => "in ."
  `:-} {name} :-{`        => `:-} Ann :-{`
  `{ {name}`              => `{ Ann`
  `{name} }`              => `Ann }`
  `{{name}}`              => `{Ann}`
}

type Word = name | gift | opening | closing | letter

fn spelled(word: Word) -> Text {
  match word {
    :name => `{name}`
    :gift => `{Gift}`
    :opening => `{`
    :closing => `}`
    :letter => "ë"
  }
}

test "each name gets its cell, among any braces that have no partner" (words: List<Word>) {
  var message = "", expected = "", is_open = false
  for word in words {
    // This one would have a partner.
    if word == :closing and is_open { continue }
    is_open = word == :opening or (word == :letter and is_open)
    message += spelled(word)
    expected += if word == :name { "Ann" } else if word == :gift { "jam" } else { spelled(word) }
  }

  expect for_ann(message) == expected
}
