// Sums of money.

// Each of these has two decimal places.
pub table Currency | code: Str | symbol: Str {
  usd              | "USD"     | "$"
  eur              | "EUR"     | "€"
  gbp              | "GBP"     | "£"
  cad              | "CAD"     | "CA$"
  aud              | "AUD"     | "A$"
}
