import ./samples { tea }

fn teas() -> List<Tea> {
  [tea("Assam", [8]), tea("Thé, vert", [1]), tea("Lapsang", [3])]
}

fn on_hand_refusal(text: Str) -> Text {
  _ = read_on_hand(text, teas()) catch e { return "{e.line}: {e.message}" }
  "accepted"
}

fn orders_refusal(text: Str) -> Text {
  _ = read_orders(text, teas()) catch e { return "{e.line}: {e.message}" }
  "accepted"
}

test "the leaf on hand comes back in the stock's order" {
  text = "\u{feff},\r\n Name ,GRAMS\r\nlapsang\u{200b} , 612.5 \r\n,,\r\n\"THÉ, vert\",0.01\r\n"
  expect read_on_hand(text, teas()) == [0, 0.01, 612.5]
}

test "blank grams, or no row, means none" {
  expect read_on_hand(each("name,grams\nAssam, \n", "name,grams\n"), teas()) == [0, 0, 0]
}

test "every weight reads back as it was written" (grams: OnHand) {
  expect read_on_hand("name,grams\nAssam,{grams}", teas())[0] == grams
}

test "orders keep the file's order" {
  expect read_orders("Name,Batches\nLAPSANG, 10000\n\nassam,1.0\n", teas())
    == [Order { favorite: 2, batches: 10_000 }, Order { favorite: 0, batches: 1 }]
}

test "a mistake is refused, with its line" {
  expect on_hand_refusal("\n") == "1: the file is empty"
  expect on_hand_refusal("Assam,5\n") == "1: expected the header name,grams"
  expect on_hand_refusal("\nname,grams,bin\n") == "2: expected the header name,grams"
  expect orders_refusal("name,grams\n") == "1: expected the header name,batches"
  expect on_hand_refusal("name,grams\nAssam\n") == "2: expected 2 cells, but found 1"
  expect on_hand_refusal("name,grams\nAssam,1,000\n") == "2: expected 2 cells, but found 3"
  expect on_hand_refusal("name,grams\n ,5\n") == "2: a tea has no name"
  expect on_hand_refusal("name,grams\nAssam,\nassam,5\n") == "3: the tea \"assam\" is listed twice"
  expect orders_refusal("name,batches\nAssam,1\nASSAM,1\n")
    == "3: the tea \"ASSAM\" is listed twice"
  expect on_hand_refusal("name,grams\nSencha,\n")
    == "2: the stock file has no tea called \"Sencha\""
  expect orders_refusal("name,batches\nSencha,1\n")
    == "2: the favorites file has no tea called \"Sencha\""
}

test "grams have to be in range, and aren't rounded" {
  expect read_on_hand("name,grams\nAssam,1000000000\nLapsang,1.500", teas())
    == [1_000_000_000, 0, 1.5]

  cell = each("-0.01", "1000000000.01", "1.505", "0.001", "99999999999999999999", "NaN", "5 g")
  expect on_hand_refusal("name,grams\nAssam,{cell}\n")
    == "2: grams is \"{cell}\", which isn't a number from 0 to 1,000,000,000 with at most two decimals"
}

test "batches have to be a whole number in range" {
  cell = each("", "0", "-1", "10001", "1.5", "99999999999999999999", "two")
  expect orders_refusal("name,batches\nAssam,{cell}\n")
    == "2: batches is \"{cell}\", which isn't a whole number from 1 to 10,000"
}
