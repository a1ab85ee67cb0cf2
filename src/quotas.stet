// How much one fleet may store. `State.rules` checks each of these on every change.

pub table Quota | most: Int   | refusal: Literal {
  machines      | 2_000       | "A fleet can have at most 2,000 machines."
  decisions     | 50_000      | "A fleet can have at most 50,000 decisions."
  detail_bytes  | 128_000_000 | "A fleet can store at most 128 MB of details."
}
