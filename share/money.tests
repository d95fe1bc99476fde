test "an amount can be typed in full or abbreviated" {
  expect read_amount(each("2500000", "2,500,000.00", " 2.5m", "2.5 M", "2,500k", "0.0025bn"))
    == 2_500_000
  expect read_amount("0.01") == 0.01
  expect read_amount("1,000bn") == 1_000_000_000_000
}

test "what might be misread is refused" {
  expect read_amount(each("1,5m", "25.000", "1.000.000", "1,0000", "1000,000", "1e6", "5mm"))
    is none
  expect read_amount(each("", "m", "-5", "+5", "5.", "0.001", "1.000001k", "1001bn")) is none
}

test "a comma after a leading zero is refused, and any other separates thousands" {
  expect read_amount(each("0,750m", "0,750", "00,750k", "01,250", " 0,750 M")) is none
  expect read_amount("0.750m") == 750_000 and read_amount("0.50") == 0.5
  expect read_amount("2,500k") == 2_500_000 and read_amount("1,250m") == 1_250_000_000
}

table Piece | text: Str {
  zero      | "0"
  seven     | "7"
  comma     | ","
  round     | ",000"
  group     | ",075"
}

type Pieces = List<Piece> where it.size <= 5

test "commas are taken just where the app would write them itself" (pieces: Pieces) {
  whole = pieces.map(piece => piece.text).join("")
  digits = whole.replace(",", "")
  ending = each("", ".5", "k", ".25m", " bn")
  is_as_written = whole == digits or whole == digits.to_int()?.with_commas()
  expect read_amount(whole + ending)
    == if is_as_written { read_amount(digits + ending) } else { none }
}

test "an amount reads back from each way that it's shown" (amount: Amount) {
  expect read_amount("{amount}") == amount
  expect read_amount(Currency.usd.short(amount).replace("$", "")) == amount
  expect read_amount(Currency.usd.with_cents(amount).replace("$", "")) == amount
}

test "a sum is only shortened if nothing is lost" {
  expect Currency.usd.short(0) == "$0"
  expect Currency.usd.short(999) == "$999"
  expect Currency.gbp.short(250_000) == "£250k"
  expect Currency.eur.short(1_250_000) == "€1.25m"
  expect Currency.usd.short(100_000_000) == "$100m"
  expect Currency.usd.short(2_000_000_000) == "$2bn"
  expect Currency.usd.short(1_255_000) == "$1,255,000"
  expect Currency.usd.short(1_000_000.5) == "$1,000,000.50"
}
